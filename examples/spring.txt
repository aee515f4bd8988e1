title: Spring clubs

# A club has its seats, and then its priorities, with the highest first.
club Chess, 1 seat: Ben, Ada
club Drama, 2 seats:

# An applicant has their choices, with the favorite first.
applicant Ada: Chess, Drama
applicant Ben: Chess
