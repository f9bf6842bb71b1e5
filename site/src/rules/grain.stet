// The grain on the floor. Every kernel that's scattered is either in a heap or inside a hen.
import ./spots { Spot }

pub const handful = 900
pub const most_heaps = 8

// It was thrown at the tick `thrown_at`, from `height` units above where it lies.
pub data Heap { spot: Spot, kernels: Int, thrown_at: Int, height: Int }

pub type Grain {
  pub readonly heaps: List<Heap>,
  pub readonly scattered: Int,
  pub readonly eaten: Int,
}
  claim @scattered == @eaten + @heaps.sum(heap => heap.kernels)
  claim @heaps.size <= most_heaps and every heap in @heaps { 0 < heap.kernels <= handful }
  claim every heap in @heaps { spots.is_floor(heap.spot) }

pub fn Grain.new() -> Grain { Grain { heaps: [], scattered: 0, eaten: 0 } }

// Returns false if there are too many heaps already.
pub fn Grain.scatter(edit self, spot: Spot, thrown_at: Int, height: Int) -> Bool {
  proved require spots.is_floor(spot)
  claim result == (old @heaps.size < most_heaps)
  claim @eaten == old @eaten and @scattered == old @scattered + (if result { handful } else { 0 })

  if @heaps.size == most_heaps { return false }
  @heaps.push(Heap { spot, kernels: handful, thrown_at, height })
  @scattered += handful
  true
}

// Eats one kernel. A heap that's finished is gone, and the later ones move up.
pub fn Grain.peck(edit self, heap: Size) {
  require heap < @heaps.size
  claim @eaten == old @eaten + 1 and @scattered == old @scattered

  if @heaps[heap].kernels == 1 { _ = @heaps.remove(heap) } else { @heaps[heap].kernels -= 1 }
  @eaten += 1
}
