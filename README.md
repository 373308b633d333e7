# The Restless District Map

A full-screen terminal exhibit that redraws the districts of an invented town.

    stet build
    tmp/main
