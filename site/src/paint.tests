expect color_of(Mix {}) == colors.rgb(176, 178, 182)
expect color_of(Mix { red: 7 }) == colors.rgb(226, 56, 56)
expect color_of(Mix { yellow: 512, blue: 512 }) == colors.rgb(54, 172, 84)
expect color_of(Mix { red: 3, yellow: 3, blue: 3 }) == colors.rgb(110, 82, 58)

// This is halfway from red to orange.
expect color_of(Mix { red: 2, yellow: 1 }) == colors.rgb(238, 97, 43)
