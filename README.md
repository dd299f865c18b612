# woodcut
Packs black-and-white pictures without losing a dot.
