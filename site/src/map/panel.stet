// The frame round the map.
import ./river_map { RiverMap }

pub view MapPanel() {
  <section class="map-panel" aria-label="Map">
    <div class="scene"><RiverMap/></div>
  </section>
}
