const fifty_to_seventy = Limits { smallest: 50, largest: 70 }

expect fifty_to_seventy.can_fill(each(50, 70, 100, 140, 150, 211))
expect not fifty_to_seventy.can_fill(each(0, 49, 71, 99, 141, 149))

expect fifty_to_seventy.misfit(each(0, 49)) == "too few for a district"
expect fifty_to_seventy.misfit(71) == "too many for 1 district and too few for 2"
expect fifty_to_seventy.misfit(149) == "too many for 2 districts and too few for 3"

expect fifty_to_seventy.fewest_districts(350) == 5 and fifty_to_seventy.most_districts(350) == 7
