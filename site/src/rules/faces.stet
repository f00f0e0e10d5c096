// The outlines of the masks, as sketch.stet reads them. Each hole must have as many upward
// triangles as downward ones, or a walk round it would end at another depth than it began.

pub const pebble = """
    AVAVAVA
   AVAVAVAVA
  AV..AVA..VA
  VAVAVAVAVAV
   VAVAVAVAV
    VAVAVAV
  """

pub const cat = """
    A         A
   AVAVAVAVAVAVA
   VAVAVAVAVAVAV
   AVA..VAV..AVA
  AVAVAVAVAVAVAVA
  VAVAVAV.VAVAVAV
   VAVAVA.AVAVAV
    VAVAVAVAVAV
     VAVAVAVAV
  """

pub const owl = """
    A             A
   AVAVAVAVAVAVAVAVA
   VAVAVAVAVAVAVAVAV
   AVAV...VAV...VAVA
   VAVA...AVA...AVAV
   AVAVAVAV.VAVAVAVA
   VAVAVAVA.AVAVAVAV
    VAVAVAVAVAVAVAV
     VAVAVAVAVAVAV
  """

pub const elder = """
      AVAVAVAVA
     AVAVAVAVAVA
    AVAVAVAVAVAVA
   AVAVAVAVAVAVAVA
   VAVAVAVAVAVAVAV
   AVAV..AVA..VAVA
   VAVAVAVAVAVAVAV
   AVAVAVAVAVAVAVA
   VAVAVAVAVAVAVAV
    VAVAV...VAVAV
     VAVA...AVAV
      VAVAVAVAV
  """

pub const demon = """
    A               A
   AVA             AVA
   VAVA           AVAV
    VAVAVAVAVAVAVAVAV
    AVAVAVAVAVAVAVAVA
   AVAVAVAVAVAVAVAVAVA
   VAVA....VAV....AVAV
    VAVAVAVAVAVAVAVAV
    AVAVAVAVAVAVAVAVA
    VAVAV.......VAVAV
     VAVA.......AVAV
      VAVAVAVAVAVAV
       VAVAVAVAVAV
  """

pub const skull = """
      AVAVAVAVAVAVA
     AVAVAVAVAVAVAVA
    AVAVAVAVAVAVAVAVA
   AVAVAVAVAVAVAVAVAVA
   VAVAV...VAV...VAVAV
    VAVA...AVA...AVAV
    AVAVAVAV.VAVAVAVA
    VAVAVAVA.AVAVAVAV
       VAVAVAVAVAV
       AVAVAVAVAVA
       VAVAVAVAVAV
        VAVAVAVAV
  """

pub const sun = """
          A   A   A
       AVAVAVAVAVAVAVA
      AVAVAVAVAVAVAVAVA
   AVAVAVAVAVAVAVAVAVAVAVA
   VAVAVAVAVAVAVAVAVAVAVAV
  VAVAVA....VAVAV....AVAVAV
  AVAVAVAVAVAVAVAVAVAVAVAVA
  VAVAVAVAVAVAVAVAVAVAVAVAV
  AVAVAVAVAVAVAVAVAVAVAVAVA
   AVAVAVAVAVAVAVAVAVAVAVA
   VAVAVAVAV.....VAVAVAVAV
      VAVAVA.....AVAVAV
       VAVAVAVAVAVAVAV
          V   V   V
  """
