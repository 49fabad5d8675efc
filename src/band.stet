// Which bands an asteroid's magnitudes can be compared across, and how they convert.
import ./night { Magnitude, Thousandths }

// How much fainter an asteroid is in a band than in some common one.
pub type Color = Thousandths where -10 <= it <= 10

// The colors that are known, by the band's name.
pub type Colors = Map<Text, Color>

// A magnitude that may have been carried over from another band.
pub type Converted = Thousandths where -50 <= it <= 60

// Bands are comparable if they're in one family. Those whose colors are known make one, and each
// other band is a family of its own, with a color of 0.
pub data Band { family: Size = 0, color: Color = 0 }

pub spec fn are_comparable(a: Text?, b: Text?, colors: Colors) -> Bool {
  a == b or (a is some(one) and b is some(other) and colors.has(one) and colors.has(other))
}

pub fn color_of(name: Text?, colors: Colors) -> Color? { colors.get(try name) }

// The band that each name stands for. Families are numbered from 0, with no gaps.
pub fn classify(names: [Text?], colors: Colors) -> List<Band> {
  claim result.size == names.size
  claim every at, band in result { band.color == (color_of(names[at], colors) else 0) }
  claim every j in 0..names.size {
    every i in 0..names.size {
      (result[i].family == result[j].family) == are_comparable(names[i], names[j], colors)
    }
  }

  var families = List<Family>()
  for name in names { families.push_unique(family_of(name, colors)) }
  names.map(name => Band {
    family: families.find(family_of(name, colors)) else panic("every family is listed"),
    color: color_of(name, colors) else 0,
  })
}

type Family = colored | alone(Text?)

fn family_of(name: Text?, colors: Colors) -> Family {
  if color_of(name, colors) is none { :alone(name) } else { :colored }
}

// What an asteroid of this magnitude in this band would be in a comparable one.
pub fn Band.convert(self, magnitude: Magnitude, to: Band) -> Converted {
  magnitude - @color + to.color
}
