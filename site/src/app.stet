import ./picture/cockatoo { Cockatoo }
import ./picture/pose
import ./picture/scenery { Scenery }

view Page() {
  <main>
    <svg viewBox="-450 -410 900 480" role="img" aria-label="A cockatoo on a branch">
      <Scenery/>
      <Cockatoo pose={pose.waiting(0)}/>
    </svg>
  </main>
}
