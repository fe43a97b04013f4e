// The rule in two pictures: the same floor, out in the open and under a lip.

pub view Primer() {
  <div class="primer">
    <figure>
      <Example x={88}><path class="free" d="M88 58 V14 M82 22 L88 14 L94 22"/></Example>
      <figcaption><strong>"Free."</strong> " One way is open."</figcaption>
    </figure>
    <figure>
      <Example x={46}><path d="M46 58 V30"/><Stop x={46} y={30}/></Example>
      <figcaption><strong>"Trapped."</strong> " Neither is."</figcaption>
    </figure>
  </div>
}

// The face at `x`, with its way down blocked. The children show its way up.
view Example(x: Int, children: view()) {
  <svg viewBox="0 0 124 96" aria-hidden="true">
    <polygon points="12,16 64,16 64,30 28,30 28,58 112,58 112,86 12,86"/>
    <path class="example" d="M{x - 18} 58 h36"/>
    <path d="M{x} 58 v14"/>
    <Stop x={x} y={72}/>
    children()
  </svg>
}

view Stop(x: Int, y: Int) {
  <circle cx={x} cy={y} r="6"/>
  <path d="M{x} {y} m-2.5 -2.5 l5 5 m0 -5 l-5 5"/>
}
