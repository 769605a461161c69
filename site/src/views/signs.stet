// Marks that stay over their places in the picture: what each clearing is worth, a ruler, and a
// ring round the seed that's being followed.
import shading { vec2 }
import ../lookout
import ../quarry
import ../rules/forest { mother }
import ../rules/scoring

pub view Signs() {
  for clearing in forest.clearings key clearing.from {
    worth = scoring.worth(clearing.from * forest.columns_per_meter)
    <Sign class="worth" x={F32(clearing.from + clearing.to) / 2 - 4} y={6}>"×{worth}"</Sign>
  }
  for x in mother.x % 20..forest.width by 20 {
    <Sign class="ruler" x={F32(x)} y={-20.6}>"{(x - mother.x).abs()} m"</Sign>
  }
  if lookout.followed?.place() is some(place) {
    <Sign class="ring" x={place.x} y={place.y} style.height="{quarry.ring_radius * 200}%">""</Sign>
  }
}

view Sign(x: F32, y: F32, children: view(), ...span) {
  live uv = lookout.lens.uv_of(vec2(x, y))

  <span style.left="{@uv.x * 100}%" style.top="{@uv.y * 100}%" ...>children()</span>
}
