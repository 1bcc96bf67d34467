.answers { --choice-width: 8.5rem }
