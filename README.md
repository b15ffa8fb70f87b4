# Piece Tickets and Bundles

A command that reconciles sewing operators' piecework tickets with the cutting room's bundles.
