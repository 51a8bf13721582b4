# One line for each swab, in any order.
mixer: positive
depositor: positive
oat intake: negative
oven belt: negative
wrapper: positive
mixer: positive  # repeated by the night shift
slicer: negative
air vent: untested
