// A side view of each body, facing right.
import ./models { Body }

table shell(body: Body) -> Literal {
  :hatchback => "M36 78q-6 0-6-7V56q1-8 6-12l13-19q3-4 14-4h54q16 0 42 24l34 6q17 4 17 15v7q0 5-6 5z"
  :sedan     => "M20 78q-7 0-7-7V55q1-8 11-9l30-2q20-20 42-20h32q18 0 42 21l38 5q19 3 19 15v8q0 5-6 5z"
  :wagon     => "M20 78q-7 0-7-7V53l5-8 13-18q3-4 12-4h85q18 0 42 22l38 5q19 3 19 15v8q0 5-6 5z"
  :suv       => "M24 75q-7 0-7-7V44l10-26q3-7 14-7h88q13 0 35 26l44 4q15 2 15 14v14q0 6-6 6z"
  :pickup    => "M13 74q-5 0-5-5V39h84l3-21q1-6 9-6h39q12 0 29 25l48 3q12 1 12 12v16q0 6-6 6z"
  :coupe     => "M24 79q-7 0-8-8l-1-22 25 1q38-20 66-20h14q18 0 42 19l42 6q22 4 22 14v5q0 5-6 5z"
}

table windows(body: Body) -> Literal {
  :hatchback => "M53 44l10-16q1-2 6-2h29v19zM103 26h14q12 0 32 20l-46-1z"
  :sedan     => "M66 45q14-16 31-16h13v17zM115 29h13q14 0 32 18l-45-1z"
  :wagon     => "M27 44l10-14q1-2 6-2h26l-3 17zM74 28h37v18l-40-1zM116 28h12q14 0 32 19l-44-1z"
  :suv       => "M28 37l7-18q1-2 6-2h26l-2 20zM72 17h36v21l-38-1zM113 17h15q9 0 26 22l-41-1z"
  :pickup    => "M101 38l2-20h20v20zM128 18h14q8 0 21 21l-35-1z"
  :coupe     => "M66 48q18-11 32-12l-2 13zM103 35h17q14 0 31 15l-50-1z"
}

// Where the wheels and the lamps go.
data Stance { rear: Int, front: Int, wheel: Int, tail: Int, nose: Int, lamps: Int }

table stance(body: Body) -> Stance {
  :hatchback       => Stance { rear: 64, front: 174, wheel: 14, tail: 30, nose: 204, lamps: 56 }
  :sedan or :wagon => Stance { rear: 57, front: 185, wheel: 15, tail: 13, nose: 222, lamps: 55 }
  :suv             => Stance { rear: 59, front: 182, wheel: 18, tail: 17, nose: 219, lamps: 46 }
  :pickup          => Stance { rear: 54, front: 192, wheel: 18, tail: 8, nose: 229, lamps: 45 }
  :coupe           => Stance { rear: 59, front: 183, wheel: 15, tail: 16, nose: 217, lamps: 60 }
}

pub view CarPicture(body: Body, paint: Literal) {
  live parts = stance(body)

  <svg viewBox="0 4 240 92" aria-hidden="true">
    <ellipse cx="120" cy="90" rx="108" ry="4" fill="#000" opacity="0.16"/>
    <path d={shell(body)} fill={paint} stroke="#0005" stroke-linejoin="round"/>
    <path d={windows(body)} fill="#cfe2ea" stroke="#0006" stroke-linejoin="round"/>
    <path
      d="M{@parts.tail + 12} {@parts.lamps - 2}H{@parts.front}"
      stroke="#fff5"
      stroke-width="1.5"
    />
    <path d="M{@parts.rear} {88 - @parts.wheel}H{@parts.front}" stroke="#0002" stroke-width="4"/>
    <rect x={@parts.tail} y={@parts.lamps} width="7" height="6" rx="2" fill="#8f1d18"/>
    <rect x={@parts.nose - 11} y={@parts.lamps} width="11" height="5" rx="2.5" fill="#fff3c4"/>
    for x in [@parts.rear, @parts.front] {
      y = 90 - @parts.wheel
      <circle cx={x} cy={y} r={@parts.wheel} fill="#1c1e21"/>
      <circle cx={x} cy={y} r={@parts.wheel - 6} fill="#d3d7db"/>
      <circle cx={x} cy={y} r="3" fill="#6a7076"/>
    }
  </svg>
}
