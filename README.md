# beadorder

Reads a staggered (peyote) bead chart, and counts its colors.
