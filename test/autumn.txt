title: Autumn clubs
club Robotics, 26 seats: 
club Drama, 26 seats: 
club Chess, 26 seats: 
club Art, 26 seats: 
club Garden, 26 seats: 
club Cooking, 26 seats: 
club Football, 26 seats: 
club Choir, 26 seats: 
club Coding, 26 seats: 
club Dance, 26 seats: 
club Debate, 26 seats: 
club Film, 26 seats: 
applicant Oscar Okafor: Robotics, Drama, Cooking
applicant Isabella Rossi: Robotics, Chess, Dance
applicant Priya Kowalski: Garden, Robotics, Dance
applicant Ben Johnson: Choir, Robotics, Garden
applicant Jonas Johnson: Choir, Garden, Robotics
applicant Samuel Murphy: Robotics, Coding, Drama
applicant Rosa Rossi: Drama, Art, Coding
applicant Oscar Andersson: Coding, Debate, Garden
applicant Lucia Okafor: Chess, Garden, Coding
applicant Rosa Johnson: Robotics, Drama, Football
applicant Noor Okafor: Robotics, Drama, Art
applicant Victor Patel: Drama, Film, Robotics
applicant Hiro Cohen: Robotics, Cooking, Debate
applicant Samuel Johnson: Drama, Coding, Cooking
applicant Femi Okafor: Drama, Choir, Robotics
applicant Kai Patel: Art, Chess, Drama
applicant Alexander Cohen: Choir, Robotics, Chess
applicant Dev Johnson: Robotics, Drama, Cooking
applicant Wen Tanaka: Robotics, Art, Choir
applicant Jonas Nguyen: Film, Robotics, Choir
applicant Tariq Johnson: Robotics, Drama, Art
applicant Zara Andersson: Drama, Dance, Football
applicant Wen Smith: Cooking, Robotics, Film
applicant Femi Kowalski: Art, Robotics, Choir
applicant Lucia Patel: Coding, Robotics, Art
applicant Dev Tanaka: Football, Robotics, Chess
applicant Chloe Murphy: Robotics, Garden, Film
applicant Zara Smith: Choir, Garden, Robotics
applicant Mateo Okafor: Chess, Drama, Choir
applicant Rosa Garcia: Robotics, Art, Chess
applicant Uma Johnson: Art, Garden, Chess
applicant Dev Murphy: Art, Cooking, Dance
applicant Mateo Cohen: Choir, Film, Garden
applicant Priya Fernandez: Coding, Art, Debate
applicant Lucia Haddad: Robotics, Cooking, Football
applicant Wen Patel: Drama, Art, Coding
applicant Ximena Kowalski: Art, Robotics, Drama
applicant Hiro Johnson: Drama, Cooking, Chess
applicant Uma Nguyen: Choir, Chess, Dance
applicant Isabella Patel: Robotics, Drama, Football
applicant Quinn Nguyen: Chess, Coding, Choir
applicant Tariq Smith: Coding, Chess, Drama
applicant Jonas Haddad: Drama, Art, Robotics
applicant Chloe Garcia: Robotics, Choir, Art
applicant Uma Smith: Art, Robotics, Chess
applicant Ada Haddad: Football, Drama, Dance
applicant Dev Kowalski: Chess, Film, Coding
applicant Oscar Tanaka: Film, Garden, Robotics
applicant Yusuf Johnson: Coding, Robotics, Dance
applicant Wen Fernandez: Football, Drama, Art
applicant Ada Smith: Drama, Chess, Choir
applicant Wen Kowalski: Football, Drama, Robotics
applicant Samuel Smith: Debate, Robotics, Cooking
applicant Mateo Nguyen: Drama, Debate, Chess
applicant Imani Fernandez: Robotics, Dance, Art
applicant Lucia Fernandez: Robotics, Cooking, Choir
applicant Chloe Patel: Drama, Robotics, Chess
applicant Grace Cohen: Chess, Robotics, Football
applicant Uma Rossi: Robotics, Art, Drama
applicant Imani Okafor: Cooking, Garden, Robotics
applicant Imani Rossi: Football, Robotics, Cooking
applicant Femi Nguyen: Garden, Debate, Film
applicant Tariq Fernandez: Cooking, Drama, Coding
applicant Quinn Kowalski: Debate, Drama, Football
applicant Dev Patel: Debate, Film, Robotics
applicant Chloe Cohen: Coding, Film, Robotics
applicant Lucia Murphy: Drama, Robotics, Garden
applicant Samuel Tanaka: Debate, Dance, Robotics
applicant Rosa Fernandez: Robotics, Art, Coding
applicant Dev Cohen: Robotics, Football, Coding
applicant Lucia Smith: Garden, Chess, Art
applicant Zara Garcia: Chess, Debate, Robotics
applicant Kai Murphy: Dance, Chess, Robotics
applicant Elena Haddad: Robotics, Chess, Debate
applicant Yusuf Andersson: Choir, Chess, Coding
applicant Yusuf Nguyen: Drama, Robotics, Cooking
applicant Tariq Rossi: Drama, Robotics, Choir
applicant Zara Patel: Robotics, Drama, Art
applicant Alexander Kowalski: Robotics, Garden, Cooking
applicant Wen Murphy: Dance, Football, Drama
applicant Victor Johnson: Cooking, Debate, Robotics
applicant Kai Haddad: Robotics, Chess, Cooking
applicant Quinn Garcia: Robotics, Drama, Debate
applicant Zara Kowalski: Drama, Coding, Art
applicant Victor Andersson: Drama, Art, Robotics
applicant Isabella Cohen: Art, Drama, Robotics
applicant Lucia Tanaka: Robotics, Chess, Drama
applicant Victor Smith: Garden, Coding, Art
applicant Imani Andersson: Drama, Cooking, Robotics
applicant Kai Tanaka: Drama, Chess, Debate
applicant Grace Rossi: Art, Drama, Robotics
applicant Grace Fernandez: Garden, Art, Drama
applicant Grace Andersson: Robotics, Debate, Dance
applicant Ben Nguyen: Chess, Drama, Debate
applicant Yusuf Cohen: Robotics, Garden, Cooking
applicant Rosa Kowalski: Debate, Robotics, Chess
applicant Chloe Haddad: Robotics, Debate, Drama
applicant Dev Garcia: Art, Drama, Garden
applicant Elena Rossi: Robotics, Football, Drama
applicant Femi Johnson: Choir, Chess, Robotics
applicant Ben Kowalski: Robotics, Film, Drama
applicant Ximena Patel: Garden, Chess, Football
applicant Wen Haddad: Robotics, Chess, Debate
applicant Oscar Patel: Art, Drama, Garden
applicant Tariq Nguyen: Robotics, Drama, Garden
applicant Kai Okafor: Robotics, Drama, Dance
applicant Tariq Okafor: Cooking, Chess, Football
applicant Imani Tanaka: Drama, Coding, Garden
applicant Hiro Fernandez: Robotics, Drama, Art
applicant Priya Patel: Robotics, Coding, Dance
applicant Kai Smith: Football, Robotics, Coding
applicant Quinn Johnson: Drama, Robotics, Art
applicant Yusuf Garcia: Robotics, Debate, Art
applicant Noor Smith: Football, Dance, Drama
applicant Dev Smith: Chess, Art, Robotics
applicant Yusuf Smith: Robotics, Drama, Chess
applicant Elena Garcia: Art, Drama, Garden
applicant Rosa Andersson: Football, Robotics, Chess
applicant Mateo Garcia: Chess, Debate, Robotics
applicant Ximena Fernandez: Chess, Dance, Robotics
applicant Yusuf Okafor: Drama, Film, Coding
applicant Ada Tanaka: Film, Cooking, Robotics
applicant Jonas Fernandez: Debate, Dance, Drama
applicant Tariq Murphy: Drama, Robotics, Garden
applicant Imani Smith: Drama, Dance, Robotics
applicant Noor Tanaka: Art, Robotics, Chess
applicant Grace Garcia: Cooking, Drama, Garden
applicant Alexander Murphy: Cooking, Robotics, Debate
applicant Priya Tanaka: Robotics, Drama, Film
applicant Yusuf Fernandez: Chess, Cooking, Choir
applicant Zara Rossi: Chess, Robotics, Cooking
applicant Femi Patel: Dance, Robotics, Garden
applicant Uma Kowalski: Coding, Drama, Football
applicant Ben Murphy: Cooking, Robotics, Drama
applicant Alexander Okafor: Robotics, Coding, Football
applicant Ada Cohen: Football, Coding, Chess
applicant Wen Rossi: Robotics, Cooking, Garden
applicant Victor Cohen: Garden, Art, Cooking
applicant Alexander Rossi: Chess, Robotics, Drama
applicant Isabella Kowalski: Robotics, Drama, Chess
applicant Priya Nguyen: Robotics, Garden, Art
applicant Wen Nguyen: Robotics, Garden, Drama
applicant Chloe Nguyen: Art, Dance, Robotics
applicant Hiro Nguyen: Art, Robotics, Coding
applicant Isabella Smith: Drama, Choir, Robotics
applicant Victor Haddad: Cooking, Drama, Chess
applicant Priya Garcia: Drama, Chess, Coding
applicant Chloe Okafor: Robotics, Drama, Art
applicant Ada Murphy: Robotics, Chess, Dance
applicant Tariq Cohen: Chess, Robotics, Choir
applicant Ada Kowalski: Robotics, Coding, Garden
applicant Dev Haddad: Choir, Art, Dance
applicant Yusuf Murphy: Drama, Debate, Robotics
applicant Isabella Garcia: Robotics, Coding, Drama
applicant Samuel Rossi: Drama, Film, Robotics
applicant Ximena Murphy: Dance, Garden, Football
applicant Dev Andersson: Cooking, Football, Chess
applicant Noor Patel: Chess, Garden, Drama
applicant Yusuf Tanaka: Robotics, Garden, Cooking
applicant Ben Okafor: Robotics, Chess, Coding
applicant Mateo Kowalski: Film, Robotics, Art
applicant Zara Fernandez: Chess, Robotics, Drama
applicant Jonas Cohen: Drama, Film, Art
applicant Hiro Rossi: Robotics, Cooking, Art
applicant Alexander Garcia: Drama, Football, Dance
applicant Ben Andersson: Robotics, Drama, Chess
applicant Rosa Haddad: Art, Robotics, Chess
applicant Uma Cohen: Drama, Garden, Choir
applicant Ben Garcia: Coding, Robotics, Film
applicant Elena Smith: Robotics, Dance, Chess
applicant Ben Patel: Football, Film, Robotics
applicant Lucia Andersson: Robotics, Drama, Garden
applicant Femi Haddad: Robotics, Chess, Dance
applicant Grace Kowalski: Garden, Robotics, Art
applicant Isabella Okafor: Chess, Drama, Debate
applicant Yusuf Patel: Art, Robotics, Coding
applicant Quinn Tanaka: Choir, Football, Art
applicant Alexander Tanaka: Cooking, Robotics, Drama
applicant Imani Haddad: Robotics, Drama, Debate
applicant Ada Rossi: Robotics, Drama, Football
applicant Kai Fernandez: Robotics, Coding, Garden
applicant Zara Okafor: Garden, Robotics, Drama
applicant Mateo Andersson: Robotics, Art, Garden
applicant Isabella Haddad: Drama, Chess, Robotics
applicant Isabella Tanaka: Robotics, Debate, Drama
applicant Quinn Smith: Choir, Drama, Garden
applicant Grace Haddad: Robotics, Dance, Chess
applicant Noor Kowalski: Robotics, Drama, Garden
applicant Uma Patel: Cooking, Football, Drama
applicant Kai Kowalski: Robotics, Dance, Art
applicant Dev Okafor: Choir, Film, Cooking
applicant Mateo Rossi: Football, Art, Robotics
applicant Mateo Patel: Debate, Robotics, Chess
applicant Dev Rossi: Garden, Choir, Cooking
applicant Oscar Smith: Robotics, Choir, Debate
applicant Ben Smith: Debate, Dance, Football
applicant Quinn Haddad: Choir, Art, Cooking
applicant Chloe Fernandez: Chess, Coding, Robotics
applicant Ximena Andersson: Garden, Cooking, Robotics
applicant Samuel Cohen: Drama, Football, Garden
applicant Jonas Murphy: Dance, Chess, Drama
applicant Elena Tanaka: Garden, Chess, Robotics
applicant Tariq Tanaka: Football, Drama, Choir
applicant Priya Okafor: Debate, Robotics, Art
applicant Ximena Rossi: Drama, Chess, Robotics
applicant Samuel Fernandez: Art, Debate, Robotics
applicant Dev Nguyen: Drama, Robotics, Film
applicant Ada Garcia: Robotics, Cooking, Debate
applicant Oscar Haddad: Film, Football, Chess
applicant Mateo Johnson: Drama, Choir, Robotics
applicant Wen Johnson: Robotics, Film, Choir
applicant Oscar Johnson: Debate, Robotics, Garden
applicant Jonas Patel: Art, Coding, Robotics
applicant Femi Murphy: Coding, Robotics, Choir
applicant Uma Murphy: Art, Robotics, Drama
applicant Oscar Murphy: Drama, Chess, Robotics
applicant Hiro Okafor: Football, Art, Chess
applicant Mateo Smith: Drama, Robotics, Cooking
applicant Alexander Smith: Dance, Garden, Robotics
applicant Chloe Andersson: Garden, Robotics, Debate
applicant Kai Garcia: Drama, Choir, Art
applicant Noor Nguyen: Robotics, Garden, Art
applicant Imani Kowalski: Debate, Garden, Art
applicant Isabella Fernandez: Drama, Chess, Robotics
applicant Grace Okafor: Football, Choir, Drama
applicant Ada Andersson: Robotics, Art, Drama
applicant Ximena Johnson: Drama, Cooking, Chess
applicant Alexander Andersson: Robotics, Chess, Football
applicant Chloe Johnson: Cooking, Football, Drama
applicant Elena Kowalski: Chess, Robotics, Dance
applicant Victor Murphy: Garden, Choir, Football
applicant Grace Johnson: Dance, Drama, Film
applicant Lucia Nguyen: Robotics, Drama, Cooking
applicant Femi Garcia: Robotics, Cooking, Art
applicant Mateo Tanaka: Robotics, Football, Chess
applicant Kai Andersson: Art, Robotics, Cooking
applicant Chloe Kowalski: Coding, Dance, Choir
applicant Uma Tanaka: Robotics, Chess, Drama
applicant Mateo Haddad: Drama, Chess, Football
applicant Hiro Tanaka: Drama, Chess, Football
applicant Ximena Haddad: Robotics, Drama, Chess
applicant Yusuf Kowalski: Garden, Cooking, Choir
applicant Rosa Nguyen: Art, Drama, Choir
applicant Lucia Cohen: Drama, Dance, Robotics
applicant Noor Fernandez: Robotics, Coding, Drama
applicant Samuel Nguyen: Robotics, Cooking, Garden
applicant Elena Okafor: Chess, Drama, Coding
applicant Imani Nguyen: Debate, Robotics, Drama
applicant Wen Garcia: Robotics, Film, Garden
applicant Noor Johnson: Drama, Robotics, Coding
applicant Tariq Patel: Chess, Robotics, Dance
applicant Hiro Patel: Dance, Cooking, Art
applicant Hiro Murphy: Choir, Cooking, Drama
applicant Mateo Murphy: Robotics, Choir, Drama
applicant Tariq Andersson: Choir, Drama, Cooking
applicant Alexander Fernandez: Football, Art, Chess
applicant Isabella Nguyen: Dance, Football, Chess
applicant Oscar Rossi: Robotics, Garden, Chess
applicant Ximena Okafor: Dance, Drama, Debate
applicant Jonas Rossi: Robotics, Football, Garden
applicant Tariq Kowalski: Choir, Art, Cooking
applicant Kai Rossi: Dance, Robotics, Football
applicant Victor Nguyen: Robotics, Art, Football
applicant Jonas Smith: Robotics, Garden, Art
applicant Femi Cohen: Drama, Coding, Garden
applicant Oscar Garcia: Robotics, Dance, Drama
applicant Priya Rossi: Garden, Robotics, Cooking
applicant Uma Haddad: Choir, Dance, Art
applicant Ada Johnson: Choir, Robotics, Dance
applicant Hiro Kowalski: Debate, Drama, Chess
applicant Hiro Haddad: Garden, Robotics, Drama
applicant Samuel Haddad: Coding, Chess, Robotics
applicant Quinn Fernandez: Chess, Drama, Debate
applicant Quinn Andersson: Robotics, Drama, Cooking
applicant Ben Rossi: Dance, Drama, Football
applicant Femi Smith: Football, Cooking, Chess
applicant Femi Andersson: Coding, Art, Drama
applicant Rosa Cohen: Football, Dance, Robotics
applicant Imani Cohen: Chess, Choir, Robotics
applicant Grace Tanaka: Drama, Robotics, Film
applicant Noor Murphy: Robotics, Chess, Choir
applicant Ada Okafor: Debate, Robotics, Drama
applicant Isabella Johnson: Debate, Cooking, Robotics
applicant Grace Nguyen: Football, Robotics, Cooking
applicant Imani Johnson: Debate, Drama, Robotics
applicant Victor Garcia: Debate, Garden, Drama
applicant Oscar Cohen: Robotics, Garden, Drama
applicant Ben Cohen: Film, Drama, Robotics
applicant Uma Garcia: Chess, Drama, Art
applicant Lucia Garcia: Drama, Football, Robotics
applicant Tariq Haddad: Art, Cooking, Robotics
applicant Imani Murphy: Robotics, Drama, Dance
applicant Quinn Patel: Art, Robotics, Football
applicant Elena Andersson: Football, Chess, Art
applicant Femi Tanaka: Cooking, Dance, Drama
applicant Ada Fernandez: Robotics, Drama, Art
applicant Zara Cohen: Drama, Robotics, Dance
applicant Isabella Andersson: Robotics, Drama, Dance
applicant Priya Murphy: Robotics, Chess, Dance
applicant Jonas Okafor: Robotics, Drama, Art
