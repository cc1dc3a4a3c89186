ul { margin: 0; padding-left: 1.1rem; font-size: 0.95rem }
li { margin-top: 0.25rem }
