# sharedslots
A Stet package that lets attributes which never occur together share bytes in one fixed-size record.
