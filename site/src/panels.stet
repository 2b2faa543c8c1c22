// The words and figures that lie over the valley.
import icons { Icon }
import ./body
import ./report { Portrait, Report }
import ./viewer

pub view Almanac(report: Report) {
  // A sentence stays up long enough to be read, unless the herd has gone since.
  var headline = Text(report.headline())
  task refresh {
    restart on report.deer == 0

    loop {
      @headline = report.headline()
      await sleep(2s)
    }
  }

  <section class="panel almanac">
    <h1>"Islands of Old Snow"</h1>
    <p class="date">"Year {report.year} · {report.stage.title} · {report.snow_percent}% snow"</p>
    <p class="count">"{report.deer} deer, {report.starving} starving"</p>
    <p class="headline">{@headline}</p>
    <div class="figures wide-only">
      <h2>
        "Reindeer"
        if report.celsius is some(celsius) { <span>"in air of {celsius} °C"</span> }
      </h2>
      <Tally
        name="herd"
        parts={[
          Part { label: "grazing", count: report.herd.grazing, color: "#9cc46a" },
          Part { label: "huddling", count: report.herd.huddling, color: "#c9956a" },
          Part { label: "running", count: report.herd.running(), color: "#f2d98b" },
          Part { label: "cooling", count: report.herd.cooling, color: "#eef5fb" },
        ]}
      />
      <h2>"Flies"</h2>
      <Tally
        name="flies"
        parts={[
          Part { label: "hunting", count: report.flies.hunting, color: "#05070a" },
          Part { label: "fed", count: report.flies.fed, color: "#e03a44" },
          Part { label: "waiting", count: report.flies.waiting, color: "#ffa62b" },
          Part { label: "chilled", count: report.flies.chilled, color: "#6c8fe0" },
        ]}
      />
      <p class="blood">
        "Bites have taken {report.blood_lost.with_commas()} energy from deer, and given {report.blood_drunk.with_commas()} to flies."
      </p>
    </div>
  </section>
}

data Part { label: Literal, count: Int, color: Literal }

// A bar that's shared out among the parts, above their key.
view Tally(name: Literal, parts: [Part]) {
  <div class="bar" aria-hidden="true">
    for i, part in parts key i {
      <span style.flex-grow="{part.count}" style.background-color={part.color}></span>
    }
  </div>
  <ul class="key {name}">
    for i, part in parts key i {
      <li><i style.background-color={part.color}></i>"{part.count.with_commas()} {part.label}"</li>
    }
  </ul>
}

pub view DeerCard(deer: Portrait) {
  <section class="panel deer">
    <header class="row">
      <h2>"{deer.kind.title} {deer.id + 1}"</h2>
      <button class="ghost icon small end" aria-label="Stop following" on.click={viewer.let_go()}>
        <Icon name={icons.x}/>
      </button>
    </header>
    for note in deer.notes() { <p class="note">{note}</p> }
    if deer.died_in is none {
      <Gauge label="Hunger" amount={deer.body.hunger()} color="#9cc46a"/>
      <Gauge label="Sting" amount={deer.body.sting} color="#e03a44" mark={deer.body.bearable()}/>
    }
    <p class="verdict">{deer.verdict()}</p>
    if deer.died_in is none {
      <p class="bites">"{deer.body.bites.with_noun("bite", "bites")} so far"</p>
    }
  </section>
}

// `mark` is the amount at which the deer would change its mind.
view Gauge(label: Str, amount: Int, color: Literal, mark: Int? = none) {
  percent = percent_of(amount)

  <div class="gauge" role="meter" aria-label={label} aria-valuenow={percent}>
    {label}
    <div class="track">
      <div class="bar"><span style.width="{percent}%" style.background-color={color}></span></div>
      if mark is some(at) {
        <i class="mark" title="It would change its mind here." style.left="{percent_of(at)}%"></i>
      }
    </div>
  </div>
}

fn percent_of(amount: Int) -> Int { amount * 100 / body.full }
