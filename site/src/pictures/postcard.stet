// A postcard of the place where a cook lives, cut from four colors of paper.
import ../cooks { Cook }

// The layers go from back to front. `sun_x` places the sun or the moon.
data View { sky: Literal, sun_x: Int, layers: List<(Literal, Text)> }

fn view_from(cook: Cook) -> View {
  match cook {
    :gudrun | :hana => View {
      sky: "#cfe3ea",
      sun_x: 196,
      layers: [
        ("#7f9c84", "M0 70 40 42 90 48 130 74 180 60 240 84V140H0Z"),
        (
          "#fbfdfb",
          "M196 114q-14-14-2-26t0-28q18 12 10 28t-2 26ZM218 114q-8-10 0-18t2-18q10 10 4 20t-2 16Z",
        ),
        ("#fbe3a0", "M62 116V94l20-15 20 15 20-15 20 15 20-15 20 15v22Z"),
        (
          "#48603c",
          "M0 114H240V140H0ZM81 80h2v36h-2ZM101 94h2v22h-2ZM121 80h2v36h-2ZM141 94h2v22h-2ZM161 80h2v36h-2ZM62 99h120v1.5H62Z",
        ),
      ],
    }
    :sigga => View {
      sky: "#c5cfdc",
      sun_x: 44,
      layers: [
        ("#eef2f5", "M0 84 50 68 84 46H170L206 66 240 72V140H0Z"),
        ("#8295a8", "M0 92H240V140H0Z"),
        ("#9c4536", "M70 122V100l14-12 14 12v22ZM150 122V104l18-11 18 11v18Z"),
        ("#343c4a", "M0 120H104V96h12V78l6-16 6 16V96h16v24h48V102l14-10 14 10v18h20v20H0Z"),
      ],
    }
    :helga => View {
      sky: "#bfdcec",
      sun_x: 50,
      layers: [
        ("#ffffff", "M80 44q4-14 18-10 10-10 22 0 14-2 14 10Z"),
        ("#e6bf5c", "M0 104H240V140H0Z"),
        ("#a6402f", "M150 108V58l8-8V36l9-8 9 8V50l8 8V86l20 10v12Z"),
        (
          "#3d3129",
          "M0 112H240v2H0ZM66 111V98h26v13ZM95 111V94h11v5h14v-8h5v8h4l5 12ZM164 40h6v7h-6ZM162 94h10v14h-10Z",
        ),
      ],
    }
    :einar => View {
      sky: "#cdd3cf",
      sun_x: 206,
      layers: [
        ("#929e9e", "M0 106V78H34V66H60V106H176V50l34-14 2 3-30 15V106h14V80h44v26Z"),
        ("#587484", "M0 104H240V140H0Z"),
        ("#b5482f", "M112 84V62h11V84Z"),
        ("#252f3a", "M64 96H96V82h36V96h14V52h2V95l28-3-14 26H74Z"),
      ],
    }
    :carol => View {
      sky: "#26325a",
      sun_x: 204,
      layers: [
        ("#3b4872", "M0 60Q70 56 130 90T240 104V140H0Z"),
        ("#58709a", "M0 108H240V140H0Z"),
        ("#151b33", "M72 112V44H190v68h-9V54H81v58ZM81 92H181v6H81ZM0 112V72H56v36H72v4Z"),
        (
          "#ffd98a",
          "M8 80h7v7H8ZM24 80h7v7h-7ZM40 94h7v7h-7ZM8 94h7v7H8ZM190 116h28v2H190ZM196 124h16v2H196Z",
        ),
      ],
    }
    :peter => View {
      sky: "#e3d6ba",
      sun_x: 60,
      layers: [
        ("#a5a58b", "M0 80Q60 56 130 76h40l3-48h7l3 48h16l2-34h6l2 34h31v64H0Z"),
        ("#a5543a", "M0 96H240V140H0Z"),
        ("#4c4850", "M0 98V82H40V72h9V82h51V72h9V82h51V72h9V82h51V72h9V82h11V98Z"),
        (
          "#f6e7bf",
          "M74 106h16v14H74ZM104 110h11v30h-11ZM134 106h16v14h-16ZM164 110h11v30h-11ZM194 106h16v14h-16Z",
        ),
      ],
    }
    :david => View {
      sky: "#f6c08a",
      sun_x: 110,
      layers: [
        ("#c9795e", "M0 90 36 62 62 76 92 56 140 88 190 66 240 86V140H0Z"),
        ("#e0a064", "M0 106Q120 96 240 108V140H0Z"),
        ("#f8e6c8", "M84 116V94h34v6h22v16Z"),
        (
          "#3f5c3a",
          "M184 128V98h-8q-8 0-8-8V72q4-6 7 0V90h9V48q6-9 11 0V80h8V62q4-6 7 0V80q0 8-8 8h-7v40ZM94 102h8v14h-8Z",
        ),
      ],
    }
    :kristin => View {
      sky: "#b8c4cc",
      sun_x: 40,
      layers: [
        ("#edf1f3", "M110 100 172 48l14-2 54 46v48H110Z"),
        ("#788c98", "M0 140V90H20V74H38V94H56V68H74V140ZM120 140V86h18V72h16V98h20V140Z"),
        ("#2f4048", "M88 124q8-40 5-72L80 46l14-6 3-16 3 16 14 6-13 6q-3 32 5 72h-5l-4-40-4 40Z"),
        ("#2d5040", "M0 122H178l12-32 10 26 12-38 12 36 8-20 8 26v20H0Z"),
      ],
    }
    :joanne => View {
      sky: "#bfe6df",
      sun_x: 40,
      layers: [
        ("#86bdb8", "M0 140V80H26V62H50V90H100V44h22V84h54V56h24V76h40v64Z"),
        ("#f9f1e0", "M66 140V50H96v90ZM128 140V30h40V140Z"),
        (
          "#e28560",
          "M66 60H96v4H66ZM66 76H96v4H66ZM66 92H96v4H66ZM128 42h40v4H128ZM128 58h40v4H128ZM128 74h40v4H128ZM128 90h40v4H128ZM128 106h40v4H128Z",
        ),
        (
          "#2f7050",
          "M0 124Q100 112 206 122l2-30q-12-2-22 8 2-16 20-14-8-10-18-8 14-10 22 4 8-14 22-6-12 0-17 9 16-2 20 13-10-8-22-6v30h27v18H0Z",
        ),
      ],
    }
    :mateo => View {
      sky: "#d5d9ee",
      sun_x: 204,
      layers: [
        ("#9aa2c6", "M0 140V84H30V66H54V88H80V60h20V80h60V58h18V86h30V72h32v68Z"),
        (
          "#3b4266",
          "M108 140V70h6V44h6V18h2V32h8V18h2V44h6V70h6v70ZM60 140V92H92v48ZM160 140V98h44v42Z",
        ),
        (
          "#ffe09a",
          "M120 54h4v5h-4ZM130 80h4v5h-4ZM114 92h4v5h-4ZM80 98h4v5h-4ZM170 104h4v5h-4ZM190 104h4v5h-4Z",
        ),
        ("#22263d", "M0 116H240v5H214v19h-4V121H154v19h-4V121H94v19H90V121H0Z"),
      ],
    }
    :wren => View {
      sky: "#f3d9d2",
      sun_x: 206,
      layers: [
        ("#fffaf6", "M60 104 134 34l10 6 70 64Z"),
        ("#7e9f8e", "M0 84Q60 78 120 98T240 88V140H0Z"),
        ("#6b92a6", "M0 118H240V140H0Z"),
        (
          "#2d5548",
          "M0 112H78V76h4q40 52 80 0h4v36h74v4H166v16h-4V116H82v16H78V116H0ZM82 82v30h80V82q-40 50-80 0Z",
        ),
      ],
    }
    :theo => View {
      sky: "#a9d4ee",
      sun_x: 40,
      layers: [
        ("#fcf2dc", "M0 140V96H40V82H80V68h40V56h40V40h20V60h60v80Z"),
        (
          "#cf6a3e",
          "M0 96l6-8H36l4-6 6-8H76l4-6 6-8h30l4-4 6-8h28l6-8 10-14 10 14v12h60v8H180V40H160V56H120V68H80V82H40V96Z",
        ),
        ("#f2bb2c", "M112 126V96q0-8 8-8h62q8 0 8 8v30Z"),
        (
          "#3a4452",
          "M0 128H240v12H0ZM119 96h13v13h-13ZM136 96h13v13h-13ZM153 96h13v13h-13ZM170 96h13v13h-13ZM148 88l14-18 2 1-13 17Z",
        ),
      ],
    }
  }
}

pub view Postcard(cook: Cook) {
  live scene = view_from(cook)

  <svg class="postcard" viewBox="0 0 240 140" role="img" aria-label="A postcard of {cook.place}">
    <rect width="240" height="140" fill={@scene.sky}/>
    <circle cx={@scene.sun_x} cy="32" r="13" fill="#fff6d6"/>
    for i, (color, outline) in @scene.layers key i { <path d={outline} fill={color}/> }
  </svg>
}
