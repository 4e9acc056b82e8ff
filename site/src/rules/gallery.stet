// The hand-drawn pictures. In their files, # is ink, and R and B are the buckets.
import ./drops { Delay }
import ./grid { Pixel, blank, pixel_count }
import ./picture { Picture }

pub table Exhibit | title: Str {
  cottage         | "Cottage"
  cat             | "Cat"
  sailboat        | "Sailboat"
  fish            | "Fish"
}

const cottage: [u8] = embed "pictures/cottage.txt"
const cat: [u8] = embed "pictures/cat.txt"
const sailboat: [u8] = embed "pictures/sailboat.txt"
const fish: [u8] = embed "pictures/fish.txt"

// The buckets' places and Blue's delays were chosen so that duels between computers end close.
pub fn Exhibit.picture(self) -> Picture {
  match self {
    :cottage => read_art(cottage, 13)
    :cat => read_art(cat, 7)
    :sailboat => read_art(sailboat, 11)
    :fish => read_art(fish, 14)
  }
}

fn read_art(art: [u8], delay: Delay) -> Picture {
  marks = art.filter(mark => mark != '\n')
  var drawing = blank
  for pixel in 0..pixel_count { drawing[pixel] = marks[pixel] == '#' }
  Picture.of(drawing, place_of('R', marks), place_of('B', marks), delay)
    else panic("the buckets are too close")
}

fn place_of(bucket: u8, marks: [u8]) -> Pixel {
  marks.find(bucket) else panic("a bucket is missing")
}
