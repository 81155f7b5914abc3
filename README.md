# Floating school mooring winches

A UDP server that simulates four winches holding a floating classroom beside its gangway.
