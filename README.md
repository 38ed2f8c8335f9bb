# Embroidery sewing order

A full-screen terminal program for arranging the order in which an embroidery design is sewn.
