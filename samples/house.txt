# Her house conventions.
hyphens split

# The full spelling goes in the grid.
spelling שלחן = שולחן
spelling אמא = אימא
