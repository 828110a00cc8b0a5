// The charts that the tests of the command share.

pub const band = "R = ruby\nR   B\n  G   R\nR   B\n  G   R\n"

pub const strap = """
  G = gold
  R = ruby
  G R G
   G R G
  R G R
   R G R
  G R G
   G R G
  R G R
   R G R
  """

pub const odd_band = """
  R G R
   G G
  R T R
   G G
  R G R
   G G
  """

pub const diamond = """
    G
   G G
  G R G
   G G
    G
  """

pub const collar = """
  # A small collar
  G = gold
  R = ruby
  G               G
    R           R
  G   G       G   G
    R   R   R   R
      G   R   G
        G   G
          G
  """

pub const crest = """
  # A shoulder crest, with two horns, an eye and three points.
  G = gold
  R = ruby
  T = turquoise

        G
      G   G               G
    G   R   G           G   G
      R   R   G   G   G   R   G
    G   R   R   T   R   R   R
  G   R   R   T   T   R   R   G
    G   R   T       T   R   G
  G   R   R   T   T   R   R   G
    G   R   R   T   R   R   G
  G   R   G   R   R   G   R   G
    G   G   G   R   G   G   G
      G       G   G       G
                G
  """

pub const scrap = """
  R           B
    G   G   G   G
  R   R   B       R
        G   R   R   G
      B       G   G
  """

pub const notched = """
  G   G   G   G   G
    R   R   R   R
  G   B       B   G
    G       R   R
              B
  """

pub const three_pieces = """
        G               R
      G   G           R   R
    G   B   G       R   T   R
  G   G       G
    G       G
      G   G               T
        G
  """

pub const band_and_diamond = """
  G G G
   R R
  G T G   B
   R R   B B
  G G G   B
   R R
  """
