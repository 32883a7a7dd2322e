// The car in the tunnel, with the gain that's been booked in each of its areas.
import ../rules/family { Area }
import ../rules/ledger { Ledger }
import ../state
import ./figures { signed }

// Each area's outline, the point that its leader starts from, and where its label goes.
data Zone { area: Area, outline: Literal, from: (Int, Int), label: (Int, Int) }

const zones: List<Zone> = [
  Zone {
    area: :bodywork,
    outline: "M262 183q4-14 30-15l62 1q58 6 108 38l-150 6q-34-4-50-30z",
    from: (330, 186),
    label: (270, 58),
  },
  Zone {
    area: :front_wing,
    outline: "M26 233q44 0 72-22l12-2v29H26z",
    from: (72, 230),
    label: (72, 290),
  },
  Zone {
    area: :front_corner,
    outline: "M122 180a44 44 0 0 1 66 2l-6 6a36 36 0 0 0-54-2z",
    from: (150, 170),
    label: (128, 96),
  },
  Zone {
    area: :floor,
    outline: "M208 222q20-2 40 7h222v9H208z",
    from: (320, 234),
    label: (320, 290),
  },
  Zone {
    area: :diffuser,
    outline: "M538 230q30-2 56-24v24l-62 8z",
    from: (578, 228),
    label: (560, 290),
  },
  Zone {
    area: :rear_wing,
    outline: "M546 130q30 0 58-10v34l-26 8-10 26h-16l8-32h-14z",
    from: (578, 136),
    label: (560, 58),
  },
]

const body = "M44 222q70-38 170-50l50-4 14 5h34l14-40q8-9 30-7l14 12q70 22 130 46l66 6v14l-90 25H250l-44-17q-80-4-160 15z"

const streamlines: List<Literal> = [
  "M0 100C180 100 250 76 350 78S520 96 640 70",
  "M0 132C170 132 260 100 350 102S510 128 640 92",
  "M0 164C110 164 130 148 220 146S300 112 356 116S470 160 530 156S600 130 640 112",
  "M0 198C60 198 90 162 160 158S270 156 340 160S470 204 560 196S620 170 640 160",
  "M0 242H520C580 242 600 226 640 204",
]

pub view Car(ledger: Ledger) {
  family = state.season.family

  <figure class="car">
    <svg viewBox="0 30 640 290" role="group" aria-label="Gain booked in each area of the car">
      for i, line in streamlines key i { <path class="streamline" d={line}/> }
      <path class="ground" d="M0 247H640"/>
      <path class="body" d={body}/>
      <path class="halo" d="M246 169q24-26 70-20"/>
      <circle class="helmet" cx="299" cy="164" r="10"/>
      for x in [154, 508] {
        <circle class="tire" cx={x} cy="211" r="35"/>
        <circle class="rim" cx={x} cy="211" r="19"/>
      }
      for zone in zones key zone.area {
        total = ledger.booked_in_area(family, zone.area)
        is_below = zone.label.1 > zone.from.1
        <g class="zone" class.untouched={total is none} data-verdict={total?.verdict else :noise}>
          <path class="part" d={zone.outline}/>
          <line
            x1={zone.from.0}
            y1={zone.from.1}
            x2={zone.label.0}
            y2={zone.label.1 + if is_below { -18 } else { 30 }}
          />
          <text x={zone.label.0} y={zone.label.1}>{zone.area.label}</text>
          <text class="gain" x={zone.label.0} y={zone.label.1 + 22}>
            if total is some(found) { {signed(found.gain)} } else { "–" }
          </text>
        </g>
      }
    </svg>
    <figcaption>
      "Booked in each area"
      if ledger.booked_in_area(family, :several) is some(rest) {
        ", with {signed(rest.gain)} more elsewhere"
      }
    </figcaption>
  </figure>
}
