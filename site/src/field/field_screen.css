.shelf { --gap: 0.3rem }
