# A hall with slanted side walls, in metres.
boundary 0,0 40,0 46,24 6,24
obstacle pillar: 12,10 14,10 14,12 12,12
obstacle stairs: 34,24 46,24 44,16.5
point floor drain: 30.5,4.5
