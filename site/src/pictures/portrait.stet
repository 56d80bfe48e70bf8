// A cook's face, as in a locket.
import ../cooks { Cook }

// Each haircut has a shape behind the head and a fringe in front of it.
table Haircut | back: Str                               | fringe: Str {
  braids      | "M17 28Q16 10 32 10T47 28L49 56H43L42 34H22L21 56H15Z" | "M19 29Q18 13 32 13T45 29Q36 25 32 17 28 25 19 29Z"
  bun         | "M18 30Q16 13 26 12A6.5 6.5 0 1 1 38 12Q48 13 46 30Z" | "M19 28Q19 13 32 13T45 28Q40 19 32 19T19 28Z"
  waves       | "M17 22Q18 9 32 10T47 22Q53 28 48 34 52 43 42 44H22Q12 43 16 34 11 28 17 22Z" | "M19 27Q17 12 32 12T45 27Q41 17 37 18 28 25 19 27Z"
  bob         | "M16 44V27Q16 10 32 10T48 27V44Z"       | "M19 24Q19 12 32 12T45 24Z"
  long        | "M14 57 17 27Q17 10 32 10T47 27L50 57Z" | "M19 31Q17 12 32 12T45 29Q40 24 37 17 31 26 19 31Z"
  crop        | ""                                      | "M19 29Q15 11 31 11 49 9 45 29L42 20Q32 22 24 19Z"
  curls       | "M18 32Q11 27 16 21 14 12 23 12 26 5 33 9 42 6 44 14 52 16 48 24 51 30 46 32Z" | "M19 25Q19 12 32 12T45 25Q40 24 38 20 33 24 29 20 25 24 19 25Z"
  cap         | ""                                      | "M18 24Q17 8 32 8T46 24Z"
}

data Looks {
  cut: Haircut,
  hair: Literal,
  skin: Literal,
  clothes: Literal,
  wall: Literal,
  has_beard: Bool = false,
  has_glasses: Bool = false,
}

table looks(cook: Cook) -> Looks {
  :gudrun  => Looks { cut: :braids, hair: "#c79a52", skin: "#f2cdb0", clothes: "#26232b", wall: "#b9c4a4" }
  :sigga   => Looks { cut: :bun, hair: "#8a5a2e", skin: "#f2cdb0", clothes: "#566274", wall: "#d9cbb0" }
  :helga   => Looks { cut: :waves, hair: "#d9a84e", skin: "#f5d3b8", clothes: "#a63d3d", wall: "#b7d0dc" }
  :einar   => Looks { cut: :cap, hair: "#7a4420", skin: "#eebd9c", clothes: "#2b3c58", wall: "#b4c2c0", has_beard: true }
  :carol   => Looks { cut: :bob, hair: "#9a4d26", skin: "#f2cdb0", clothes: "#fbfbf6", wall: "#8fb5b0" }
  :peter   => Looks { cut: :crop, hair: "#5a3a22", skin: "#f0c8aa", clothes: "#8a6a2c", wall: "#dcc08c", has_glasses: true }
  :david   => Looks { cut: :crop, hair: "#a56b35", skin: "#eab896", clothes: "#2f8582", wall: "#f0bf94", has_beard: true }
  :kristin => Looks { cut: :long, hair: "#b4522a", skin: "#f5d3b8", clothes: "#3d5c42", wall: "#c0c9d2" }
  :joanne  => Looks { cut: :bob, hair: "#3d2a1e", skin: "#f0c8aa", clothes: "#d9743f", wall: "#b5d8bf", has_glasses: true }
  :mateo   => Looks { cut: :curls, hair: "#261a14", skin: "#c98f63", clothes: "#4a5fa5", wall: "#c9d5ee" }
  :wren    => Looks { cut: :waves, hair: "#3f8577", skin: "#f5d3b8", clothes: "#d6a329", wall: "#dbe6c2", has_glasses: true }
  :theo    => Looks { cut: :crop, hair: "#1f1a1a", skin: "#e2b488", clothes: "#b8493a", wall: "#f6dfa0" }
  :hana    => Looks { cut: :bun, hair: "#1f1a1a", skin: "#e6bb92", clothes: "#6d5a9c", wall: "#f1cdd0" }
}

// A name is always written beside a portrait, so screen readers skip it.
pub view Portrait(cook: Cook) {
  live it = looks(cook)

  <svg class="portrait" viewBox="0 0 64 64" aria-hidden="true">
    <rect width="64" height="64" fill={@it.wall}/>
    <path d={@it.cut.back} fill={@it.hair}/>
    <path d="M8 64Q9 47 32 47T56 64Z" fill={@it.clothes}/>
    <path d="M27 38V48Q32 54 37 48V38Z" fill={@it.skin}/>
    <path d="M27 38V44Q32 48 37 44V38Z" fill="#7a3a1a" opacity="0.18"/>
    <ellipse cx="32" cy="29" rx="12.5" ry="14.5" fill={@it.skin}/>
    if @it.has_beard {
      <path
        d="M19.5 29Q19 46 32 47T44.5 29Q42 36 38 35 32 33 26 35 22 36 19.5 29Z"
        fill={@it.hair}
      />
    }
    <path d={@it.cut.fringe} fill={if @it.cut == :cap { @it.clothes } else { @it.hair }}/>
    for x in [27, 37] {
      <circle cx={x} cy="29" r="1.3" fill="#2e2117"/>
      <circle cx={x * 3 / 2 - 16} cy="34" r="2.3" fill="#e06a55" opacity="0.25"/>
      if @it.has_glasses {
        <circle cx={x} cy="29" r="4.4" fill="none" stroke="#3a2a20"/>
      }
    }
    <path
      d="M29 37Q32 39.5 35 37"
      fill="none"
      stroke={if @it.has_beard { @it.skin } else { "#8a3a2a" }}
      stroke-width="1.2"
      stroke-linecap="round"
    />
  </svg>
}
