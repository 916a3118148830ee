# Largest Free Rectangle

Finds the biggest upright rectangles that fit inside a slanted outline among obstacles.
