<svg xmlns="http://www.w3.org/2000/svg" viewBox="0 0 32 32"><path fill="#2a6ee0" d="M16 1Q27 14 27 20a11 11 0 0 1-22 0Q5 14 16 1Z"/><path fill="#e23838" d="M16 1V20L6.5 25.5Q5 23 5 20Q5 14 16 1Z"/><path fill="#ffd62e" d="M16 1V20l9.5 5.5Q27 23 27 20Q27 14 16 1Z"/></svg>
