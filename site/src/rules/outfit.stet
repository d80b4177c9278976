// The pattern of the scarecrow's tiles, in which each letter is a tile.
import ./skeleton { Limb }

pub table Glaze | letter: u8 | hue: F64 | saturation: F64 | lightness: F64 {
  felt          | 'H'        | 272.0    | 52.0            | 50.0
  straw         | 's'        | 46.0     | 98.0            | 60.0
  sacking       | 'o'        | 36.0     | 72.0            | 82.0
  blush         | 'b'        | 356.0    | 88.0            | 74.0
  carrot        | 'n'        | 22.0     | 96.0            | 55.0
  stitch        | 'x'        | 320.0    | 35.0            | 20.0
  scarf         | 'g'        | 168.0    | 72.0            | 44.0
  coat          | 'R'        | 354.0    | 80.0            | 55.0
  check         | 'r'        | 342.0    | 72.0            | 41.0
  denim         | 'D'        | 216.0    | 74.0            | 53.0
  wood          | 'w'        | 24.0     | 48.0            | 42.0
}

// The rows run from the limb's tip toward its root, four to a bone, and begin at `first_row`. Each
// is centered on the limb, so a dot, which is a gap, shifts a row to one side.
pub data Garment { limb: Limb, first_row: Int = 0, pattern: Text }

// These are in order from back to front.
pub const garments: List<Garment> = [
  Garment { limb: :spine, first_row: 33, pattern: "ww\n".repeat(15) },
  Garment { limb: :left_leg, pattern: trouser_leg },
  Garment { limb: :right_leg, pattern: trouser_leg.replace("n", "D") },
  Garment { limb: :left_arm, pattern: sleeve.replace("D", "R") },
  Garment { limb: :right_arm, pattern: sleeve },
  Garment { limb: :spine, pattern: hat_face_and_coat },
]

const hat_face_and_coat = """
          ..HH
          .HHH
          HHHH
         HHHHH
         HHHHgg
        HHHHHgg
        ssssssss
     HHHHHHHHHHHHHH
    HHHHHHHHHHHHHHHHH
      sssoooooosss
      ssooooooooss
     ssooooooooooss
     ssooooooooooss
       obboonoobbo
       oxoonnnooxo
       ooxoooooxoo
       ooxxxxxxoo
        oooooooo
         ooooo
         gggggg
       RRggggggRR
       RrRRggRRrR
       rrrrrggrrr
       RrRRsRgRr
       RrRRRRRrR
       rrrrsrrrr
       RDDRRRRrR
       RDDRsRRrR
       rrrrrrrrr
       wwwwswwww
       RrRRRRRRrR
       RrRRrRrRRrR
       s.sDDDDDs.s
    """

const sleeve = """
     s.s.s
     s.s.s
    sssssss
      sss
     gggggg
     RRrRR
     rrrrr
     RRrRR
     RDDRR
     rDDrr
     RRrRR
     RRrRR
     rrrrr
     RRrRR
     RRrRR
     rrrrr
     RRrRR
     RRrRR
     rrrrr
     RRrRR
    """

const trouser_leg = """
    s.s.s
    sssss
    DDDDD
    DDDD
    DDDD
    DnnD
    DnnD
    DDDD
    DDDD
    DDDD
    DDDD
    DDDD
    """
