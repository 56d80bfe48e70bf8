// The argument, drawn as speech balloons.
import ../turn { Turn }
import ./argument { argument }
import ./balloon { Balloon }

pub view TableTalk(guests: [Turn]) {
  <ol class="talk">
    for i, exchange in argument(guests) key i {
      <li>
        for j, remark in exchange.remarks key j {
          <Balloon speakers={[remark.speaker]} is_reply={j > 0}><span>{remark.text}</span></Balloon>
        }
        <p class="aside">{exchange.aside}</p>
      </li>
    }
  </ol>
}
