expect List.filled_by(10, position => heat_of(position, 3)) == [1, 2, 3, 3, 2, 1, 1, 2, 3, 3]
expect List.filled_by(3, position => heat_of(position, 1)) == [1, 1, 1]
expect List.filled_by(7, position => rank_in_heat(position, 3)) == [0, 0, 0, 1, 1, 1, 2]
expect [0, 1, 8, 9, 16, 17].map(athletes => count_for(athletes, 8)) == [0, 1, 1, 2, 2, 3]
