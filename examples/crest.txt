# A shoulder crest, with two horns, an eye and three points.
G = gold
R = ruby
T = turquoise

      G
    G   G               G
  G   R   G           G   G
    R   R   G   G   G   R   G
  G   R   R   T   R   R   R
G   R   R   T   T   R   R   G
  G   R   T       T   R   G
G   R   R   T   T   R   R   G
  G   R   R   T   R   R   G
G   R   G   R   R   G   R   G
  G   G   G   R   G   G   G
    G       G   G       G
              G
