# Formal Garden Beds

Designs a parterre for an uneven courtyard. See SPEC.md.
