# A small diamond
G = gold
R = ruby
    G
  G   G
G   R   G
  G   G
    G
