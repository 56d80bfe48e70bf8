// A loaf on a board, cut open, with a buttered slice in front of it.
import ../loaf { bake }
import ../recipe { Recipe }
import ../tasting { taste }
import ./loaf_shape { Shape, bits_in, crumb_color, crust_color, hole_size, raw_color, shape_of }
import ./painted { Painted }

pub view LoafPicture(recipe: Recipe) {
  live loaf = bake(recipe)
  live shape = shape_of(recipe, @loaf)
  live crust = crust_color(@loaf)
  live words = taste(recipe)

  <svg
    class="loaf"
    viewBox="0 28 340 218"
    role="img"
    aria-label="A loaf. {@words.color}. {@words.rise}."
  >
    <path
      d="M52 150H318Q330 150 327 160L302 236Q300 243 290 243H18Q7 243 10 234L38 158Q41 150 52 150Z"
      fill="#a87b4a"
    />
    <path
      d="M52 144H318Q330 144 327 154L302 229Q300 236 290 236H18Q7 236 10 227L38 152Q41 144 52 144Z"
      fill="#e0bd8b"
    />
    <path
      d="M44 166Q150 160 316 168M30 196Q170 204 304 193M22 220Q120 214 296 223"
      fill="none"
      stroke="#cda56f"
    />
    <g transform="translate(146 198)">
      <ellipse
        cx="22"
        cy="-10"
        rx={@shape.width() / 2.0 + 38.0}
        ry="19"
        fill="#5b3a1a"
        opacity="0.3"
        filter="url(#loaf-blur)"
      />
      <g class="risen" key={recipe} style.--from={@shape.dough() / @shape.height}>
        <g filter="url(#loaf-grain)">
          <Painted fill={@crust}>
            for i, cut in @shape.cuts() key i {
              <g transform="translate({cut.x} {cut.y})">
                <path d={cut.outline}/>
                <path d={cut.outline} fill="url(#loaf-shade)"/>
              </g>
            }
          </Painted>
          <CutFace recipe={recipe} shape={@shape}/>
        </g>
      </g>
      <RiseMark shape={@shape} rise={@loaf.rise}/>
    </g>
    <Slice recipe={recipe} shape={@shape}/>
  </svg>
}

// The shading and filters that all the loaves share. A page draws this once.
pub view LoafPaints() {
  <svg class="paints" aria-hidden="true">
    <linearGradient id="loaf-shade" x1="0.25" y1="0" x2="0.5" y2="1">
      <stop offset="0" stop-color="#ffd9a0" stop-opacity="0.2"/>
      <stop offset="0.3" stop-color="#804820" stop-opacity="0"/>
      <stop offset="1" stop-color="#100500" stop-opacity="0.55"/>
    </linearGradient>
    <filter id="loaf-blur" x="-30%" y="-80%" width="160%" height="260%">
      <feGaussianBlur stdDeviation="6"/>
    </filter>
    // Noise roughens the edges, and then is lit from one side to give the surface a grain.
    <filter id="loaf-grain" color-interpolation-filters="sRGB">
      <feTurbulence type="fractalNoise" baseFrequency="0.05" numOctaves="2" result="lumps"/>
      <feDisplacementMap
        in="SourceGraphic"
        in2="lumps"
        scale="4"
        xChannelSelector="R"
        yChannelSelector="G"
        result="rough"
      />
      <feTurbulence type="fractalNoise" baseFrequency="0.35" numOctaves="2"/>
      <feDiffuseLighting surfaceScale="0.65" diffuseConstant="1.15">
        <feDistantLight azimuth="235" elevation="58"/>
      </feDiffuseLighting>
      <feComposite in2="rough" operator="arithmetic" k1="1"/>
    </filter>
  </svg>
}

view CutFace(recipe: Recipe, shape: Shape) {
  live loaf = bake(recipe)
  live crumb = crumb_color(@loaf)
  live crust = crust_color(@loaf)

  <Painted class="crumb" fill={@crumb} stroke={@crust}>
    <path d={shape.outline()} stroke-width={2 + @loaf.crust / 10} stroke-linejoin="round"/>
  </Painted>
  <g fill="#1d0d02" opacity="0.34">
    for i, hole in shape.specks(90, hole_size(@loaf), 1) key i {
      <ellipse cx={hole.x} cy={hole.y} rx={hole.size * 1.25} ry={hole.size}/>
    }
  </g>
  if @loaf.is_raw {
    <Painted class="raw-middle" fill={raw_color(@loaf)}>
      <ellipse cy={-shape.height * 0.4} rx={shape.width() * 0.33} ry={shape.height * 0.2}/>
    </Painted>
  }
  for bits in bits_in(recipe) key bits.way {
    <g class="bits" data-of={bits.way.name} fill={bits.color} opacity="0.9">
      for i, bit in shape.specks(bits.count, bits.size, u64(Int(bits.way) + 2)) key i {
        <ellipse
          rx={bit.size}
          ry={bit.size * bits.flatness}
          transform="translate({bit.x} {bit.y}) rotate({bit.turn})"
        />
      }
    </g>
  }
}

// A bracket from where the dough stood to the top of the loaf.
view RiseMark(shape: Shape, rise: Int) {
  <g class="rise-mark" transform="translate({-shape.width() / 2.0 - 13.0} 0)">
    <path d="M5 {-shape.dough()}H0V{(-shape.height).to_fixed(1)}H5"/>
    <text x="-4" y={3.5 - (shape.dough() + shape.height) / 2.0}>"+{rise}%"</text>
  </g>
}

view Slice(recipe: Recipe, shape: Shape) {
  live crust = crust_color(bake(recipe))

  <g class="slice" transform="translate(226 228) skewX(-24) scale(0.62 0.27)">
    <g filter="url(#loaf-grain)">
      <Painted fill={@crust}><path d={shape.outline()} transform="translate(4 20)"/></Painted>
      <CutFace recipe={recipe} shape={shape}/>
    </g>
    <g transform="translate(0 {-shape.height / 2.0})">
      <rect x="-25" y="-18" width="54" height="42" rx="9" fill="#dfbd55"/>
      <rect x="-27" y="-28" width="54" height="42" rx="9" fill="#fbe9a0"/>
    </g>
  </g>
}
