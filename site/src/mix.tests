expect Mix { red: 512, yellow: 1536 }.lowest_terms() == Mix { red: 1, yellow: 3 }
expect Mix { red: 6, yellow: 12, blue: 9 }.lowest_terms() == Mix { red: 2, yellow: 4, blue: 3 }
expect Mix {}.lowest_terms() == Mix {}
expect Mix { red: 1, blue: 2 }.pigments() == [:red, :blue]
expect Mix { red: 1, yellow: 2, blue: 4 }.total() == 7
