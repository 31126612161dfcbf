// Draws the dogs. Each sits facing us, with its nose at the origin. Their coats are in dogs.css.
import ../rules/braid { Dog }

pub view SittingDog(dog: Dog, is_happy: Bool) {
  <g class="pup dog-{dog.name}" class.happy={is_happy}>
    <ellipse class="shadow" cy="75" rx="36" ry="7"/>
    <path class="tail accent" d="M18 66Q46 62 41 32Q33 52 18 54z"/>
    for x in [-20, 20] { <ellipse class="coat" cx={x} cy="63" rx="11" ry="12"/> }
    <path class="coat" d="M-16 12Q-25 44-19 72H19Q25 44 16 12z"/>
    <path class="line" d="M0 54V72"/>
    for x in [-10, 10] { <ellipse class="pale" cx={x} cy="72" rx="9.5" ry="6"/> }
    <path class="bandana" d="M-21 14Q0 22 21 14Q18 36 0 50Q-18 36-21 14z"/>
    <text class="initial" y="41">{dog.initial}</text>
    <Head dog={dog}/>
  </g>
}

// A head by itself, as a picture to put in a button or beside a name.
pub view Portrait(dog: Dog) {
  <svg class="pup dog-{dog.name}" viewBox="-43 -57 86 86" aria-hidden="true"><Head dog={dog}/></svg>
}

// A head by itself, as part of a larger picture.
pub view Face(dog: Dog, x: F64, y: F64, scale: F64) {
  <g class="pup dog-{dog.name}" transform="translate({x} {y}) scale({scale})"><Head dog={dog}/></g>
}

// The left ear. The right is its mirror image.
table ear_of(dog: Dog) -> Str {
  :alfie   => "M-15-29Q-34-30-38-4Q-38 14-28 13Q-19 8-20-10z"
  :biscuit => "M-25-12Q-36-34-29-51Q-12-44-5-28z"
  :coco    => "M-20-22a8 8 0 0 0-13 7 8 8 0 0 0-3 14 8 8 0 0 0 6 13 7 7 0 0 0 11-7z"
  :dot     => "M-11-30Q-28-37-37-22Q-37-8-29-2Q-21-14-11-30z"
  :enzo    => "M-24-14Q-28-36-21-51Q-9-42-5-28z"
  :fig     => "M-12-30Q-28-35-35-21L-25-10Q-21-24-12-30z"
}

view Head(dog: Dog) {
  live has_pricked_ears = dog == :biscuit or dog == :enzo

  <g class="head">
    if @has_pricked_ears { <Ears dog={dog} is_pricked={true}/> }
    <ellipse class="coat" cy="-7" rx={if dog == :fig { 28 } else { 26 }} ry="25"/>
    <Markings dog={dog}/>
    if not @has_pricked_ears { <Ears dog={dog} is_pricked={false}/> }
    <ellipse class="muzzle" cy="5" rx="14" ry="11.5"/>
    <path class="tongue" d="M-4.5 9V15a4.5 4.5 0 0 0 9 0V9L0 7z"/>
    <path class="line" d="M-9 7Q-4 13 0 6Q4 13 9 7M0 2V6"/>
    <path class="nose" d="M-5-2Q0-4.5 5-2Q4 3 0 3.5Q-4 3-5-2z"/>
    for x in [-11, 11] {
      <circle class="eye" cx={x} cy="-11" r="3.8"/>
      <circle class="glint" cx={x + 1} cy="-12.3" r="1.3"/>
    }
  </g>
}

view Ears(dog: Dog, is_pricked: Bool) {
  for side in [1, -1] {
    <g transform="scale({side} 1)">
      <path class="accent" d={ear_of(dog)}/>
      if is_pricked {
        <path class="inner-ear" d="M-22-22Q-25-32-22-41Q-15-36-12-28z"/>
      }
    </g>
  }
}

view Markings(dog: Dog) {
  match dog {
    :alfie => <path class="blaze" d="M-3-31H3Q3-10 12-1H-12Q-3-10-3-31z"/>
    :biscuit => <path class="blaze" d="M0-28Q4-4 24-1Q18 17 0 17Q-18 17-24-1Q-4-4 0-28z"/>
    :coco => <path
      class="accent"
      d="M-14-23a8 8 0 0 1-2-15 9 9 0 0 1 16-6 9 9 0 0 1 16 6 8 8 0 0 1-2 15 9 9 0 0 1-14 0 9 9 0 0 1-14 0z"
    />
    :dot => <path class="spots" d="M-3-25h.1M7-22h.1M-18 3h.1M19 1h.1M-10-20h.1"/>
    :enzo => <path
      class="blaze"
      d="M0-8Q5-25 15-21Q25-14 23 2Q17 17 0 17Q-17 17-23 2Q-25-14-15-21Q-5-25 0-8z"
    />
    :fig => {
      for x in [-11, 11] { <circle class="muzzle" cx={x} cy="-10" r="7.5"/> }
      <path class="line" d="M-6-22Q0-26 6-22"/>
    }
  }
}
