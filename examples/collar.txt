# A small collar
G = gold
R = ruby
G               G
  R           R
G   G       G   G
  R   R   R   R
    G   R   G
      G   G
        G
