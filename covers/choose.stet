// Chooses among the ways to make a cover. The choice depends only on the size.

import ../blocks { Count }
import ./cover { Cover, most_offsets }
import ./ruler
import ./search { SmallSize }
import ./singer

pub fn small_cover(size: Count) -> Cover {
  require size >= 1

  claim result.size == size and result.offsets.size <= most_offsets(size)

  if singer.perfect_cover(size) is some(cover) { return cover }
  var marks = ruler.marks(size)
  if SmallSize.of(size) is some(small) and search.marks(small, most: marks.size) is some(fewest) {
    marks = fewest
  }

  Cover.of(size, marks) else panic("the search and the rulers measure every distance")
}
