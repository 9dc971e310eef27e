// The things that take up one square: trees, sheds, and the places where animals loaf.
import ../rules/ground { Terrain }

pub view Prop(terrain: Terrain) {
  match terrain {
    :entrance => <Entrance/>
    :gap => <circle r="21" fill="#d5cd93" stroke="none"/>
    :tree => <Tree/>
    :shed => <Shed/>
    :trampoline => <Trampoline/>
    :bench => <Bench/>
    :kennel => <Kennel/>
    :deckchair => <Deckchair/>
    :lawn | :lane | :fence | :hedge | :pond => {}
  }
}

pub view Shadow(width: Int = 24) {
  <ellipse cy="20" rx={width} ry="6" fill="#2c4a1e" opacity="0.2" stroke="none"/>
}

view Entrance() {
  <rect x="-26" y="-38" width="52" height="76" rx="10" fill="#e6d5ae" stroke="none"/>
  for x in [-44, 44] {
    <rect x={x - 12} y="-17" width="24" height="32" rx="2" fill="#c4704f"/>
    <path d="M{x - 12} -6h24m-24 10h24M{x} -6v10" stroke="#9a4f36" stroke-width="1.2"/>
    <rect x={x - 15} y="-22" width="30" height="7" rx="2" fill="#f1e6cd"/>
  }
}

view Tree() {
  <Shadow/>
  <path d="M-6 21q3-12 1-24h10q-2 12 1 24z" fill="#8b6240"/>
  <path
    d="M-20 3a13 13 0 0 1-5-23a15 15 0 0 1 22-14a16 16 0 0 1 27 13a13 13 0 0 1-4 24q-20 9-40 0z"
    fill="#5aa052"
  />
  for (x, y) in [(-15, -12), (3, -23), (15, -8), (-2, -4)] key x {
    <circle cx={x} cy={y} r="3.4" fill="#e2523f" stroke-width="1"/>
  }
}

view Shed() {
  <Shadow width={30}/>
  <path d="M-26 22v-34l26-16 26 16v34z" fill="#7fa9a8"/>
  <path d="M-31-9L0-29 31-9v-7L0-36-31-16z" fill="#6a5448"/>
  <rect x="-18" y="-5" width="17" height="27" fill="#f1e6cd"/>
  <rect x="6" y="-5" width="13" height="13" fill="#d8eef2"/>
  <path d="M12.5-5v13M6 1.5h13M-5 9h.1"/>
}

view Trampoline() {
  <Shadow width={28}/>
  <path d="M-23 10v11M23 10v11M0 16v10" stroke-width="3"/>
  <ellipse cy="7" rx="29" ry="13" fill="#4d9bd1"/>
  <ellipse cy="6" rx="22" ry="8.5" fill="#47505c"/>
}

view Bench() {
  <Shadow width={28}/>
  <path d="M-20-14v35M20-14v35" stroke-width="4"/>
  <path d="M-25-15h50v7h-50zM-25-5h50v7h-50zM-25 6h50l3 8h-56z" fill="#cf9a5c"/>
}

view Kennel() {
  <Shadow/>
  <path d="M-20 21v-24l20-16 20 16v24z" fill="#e8b760"/>
  <path d="M-26 1L0-19 26 1v-8L0-27-26-7z" fill="#c4503f"/>
  <path d="M-9 21v-13a9 9 0 0 1 18 0v13z" fill="#4a3a32"/>
}

view Deckchair() {
  <Shadow/>
  <path d="M-14-20l-4 41M14-20l4 41" stroke="#8b6240" stroke-width="3.5"/>
  <path d="M-13-19h26q-3 20 5 32h-36q8-12 5-32z" fill="#fffaf0"/>
  <path
    d="M-7-17q2 18-3 28M0-17v28M7-17q-2 18 3 28"
    fill="none"
    stroke="#e2523f"
    stroke-width="3.5"
  />
}
