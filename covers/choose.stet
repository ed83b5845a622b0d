// Chooses among the ways to make a cover. The choice depends only on the size.

import ../blocks { Count }
import ./cover { Cover }
import ./ruler
import ./search { SmallSize }
import ./singer

pub fn small_cover(size: Count) -> Cover {
  require size >= 1

  claim result.size == size

  if singer.perfect_cover(size) is some(cover) { return cover }
  marks = if SmallSize.of(size) is some(small) { search.marks(small) } else { ruler.marks(size) }
  Cover.of(size, marks) else panic("the search and the rulers measure every distance")
}
