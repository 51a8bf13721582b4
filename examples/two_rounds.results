mixer: positive in Monday
depositor: positive in Monday
oat intake: negative in Monday
oven belt: negative in Monday
wrapper: positive in Monday
mixer: positive in Monday  # repeated by the night shift
slicer: negative in Monday
air vent: untested
mixer: negative in Tuesday
mixer: negative in Tuesday
depositor: negative in Tuesday
depositor: negative in Tuesday
