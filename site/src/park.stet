// The picture of the park.
import ./drawing/dogs { SittingDog }
import ./drawing/leashes { Leashes, Weave }
import ./drawing/scenery
import ./rules/braid { Dog }

pub view Park(weave: Weave) {
  <svg class="park" viewBox="0 0 {scenery.width} {scenery.height}" role="img" aria-label="The park">
    <scenery.Backdrop/>
    <Leashes weave={weave}/>
    <scenery.Tags/>
    for dog in Dog.all key dog {
      <g transform="translate({weave.x_at(dog, scenery.lanes.bottom)} 582)">
        <SittingDog dog={dog} is_happy={false}/>
        <text class="name" y="99">{dog.title}</text>
      </g>
    }
  </svg>
}
