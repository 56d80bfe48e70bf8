// The argument, drawn as speech balloons.
import ../pictures/portrait { Portrait }
import ../turn { Turn }
import ./argument { argument }

pub view TableTalk(guests: [Turn]) {
  <ol class="talk">
    for i, exchange in argument(guests) key i {
      <li>
        for j, remark in exchange.remarks key j {
          <div class="remark" class.reply={j > 0}>
            <Portrait cook={remark.speaker}/>
            <p>
              <strong class="eyebrow">{remark.speaker.called}</strong><span>{remark.text}</span>
            </p>
          </div>
        }
        <p class="aside">{exchange.aside}</p>
      </li>
    }
  </ol>
}
