.reading { padding: 1.25rem }
