# Arabic Root Finder

A full-screen terminal dictionary of Arabic, arranged by root.

    stet build
    tmp/main [TABLES]
