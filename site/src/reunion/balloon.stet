// A speech balloon, beside the faces of those who say it.
import ../cooks { Cook }
import ../pictures/portrait { Portrait }
import ../words { listed }

pub view Balloon(speakers: [Cook], is_reply: Bool, children: view()) {
  <div class="remark" class.reply={is_reply}>
    <Faces cooks={speakers}/>
    <p>
      <strong class="eyebrow">{listed(speakers.map(cook => cook.called))}</strong>children()
    </p>
  </div>
}

pub view Faces(cooks: [Cook]) {
  <div class="faces">
    for cook in cooks { <Portrait cook={cook}/> }
  </div>
}
