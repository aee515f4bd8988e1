club Chess, 2 seats: Returning, Chloe, Year 6
applicant Ada Lee: Chess
applicant Ben: Chess
applicant Chloe: Chess

group Year 5: Chloe
group Year 6: Ada Lee, Ben
group Returning: Ben
limit Chess: Year 5, Year 6
lottery: spring 2027
