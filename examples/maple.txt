title: Maple Street School clubs

# Each club has its seats, and then its priorities, with the highest first.
club Robotics, 3 seats: Dev, Noor, Ben, Hiro, Lucia, Femi, Elena, Mateo
club Drama, 2 seats: Lucia, Ada, Noor, Grace, Dev, Mateo, Jonas, Imani, Chloe, Kai, Femi
club Chess, 2 seats: Chloe, Elena, Kai, Mateo, Ada, Imani
club Art, 2 seats: Elena, Grace, Dev, Hiro, Jonas, Noor, Ben
club Garden, 3 seats: Kai, Chloe, Femi, Hiro
club Cooking, 1 seat: Imani, Lucia, Jonas, Ada, Grace, Ben

# Each applicant has their choices, with the favorite first.
applicant Ada: Cooking, Drama, Chess
applicant Ben: Cooking, Art, Robotics
applicant Chloe: Drama, Garden, Chess
applicant Dev: Art, Drama, Robotics
applicant Elena: Robotics, Chess, Art
applicant Femi: Robotics, Garden, Drama
applicant Grace: Drama, Art, Cooking
applicant Hiro: Garden, Art, Robotics
applicant Imani: Chess, Cooking, Drama
applicant Jonas: Cooking, Drama, Art
applicant Kai: Drama, Chess, Garden
applicant Lucia: Cooking, Robotics, Drama
applicant Mateo: Drama, Chess, Robotics
applicant Noor: Robotics, Art, Drama
