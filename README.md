# reading-order

Puts the blocks of a scanned newspaper page in reading order, article by article.
