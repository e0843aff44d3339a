# warncast
A Stet package for battery radios, which assembles fire and flood warnings from the data bits that are carried beside the sound.
