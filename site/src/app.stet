import extra/zoomable { Zoomable }
import ./art/obstacles { Obstacles }
import ./art/people { People }
import ./art/places { Places }
import ./views/map { ValleyMap }

view Page() {
  <main class="dark">
    <svg class="sr-only" aria-hidden="true"><Places/><People/><Obstacles/></svg>
    <Zoomable label="Map"><ValleyMap/></Zoomable>
  </main>
}
