/* The same heading as in a team card's other dialog, "Rename". */
h2 { margin: 0; font-size: 1.1rem }
