expect known_towns([1], []) == List.filled_by(13, i => i + 1)
expect known_towns([20, 13, 3], [13, 3])[11..] == [12, 13, 14, 20]
