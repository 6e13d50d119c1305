// The reasons that the robot can give for coming. It gives the first whose beliefs all stand.
import ./beliefs { Belief }

pub table Motive | beliefs: [Belief]     | answer: Str {
  rescue         | [:alive, :helpful]    | "I came because Ilse is cold, and I am carrying the heat."
  gift           | [:friend, :spendable] | "I came because Ilse needs a power cell, and I am one."
  devotion       | [:friend, :free]      | "Nobody needed to send me. I came for Ilse, because I wanted to."
  promise        | [:waiting]            | "I came because Ilse is waiting, and I am late."
  repair         | [:helpful]            | "I came because something here is broken, and I have the part."
  homecoming     | [:home]               | "I did not come. I came back. I live here."
  friendship     | [:friend]             | "I came to see Ilse. We are friends."
  resolve        | [:free]               | "I came because I decided to. I no longer have the rest."
  last_resort    | [:alone]              | "I came because nobody else was going to."
  spare_part     | [:spendable]          | "I came because there is a hole here, in the shape of my heart."
  wonder         | [:beauty]             | "I came to see what was on the way."
  worry          | [:cold]               | "I came because it is cold here, and that seemed wrong."
  duty           | [:sent]               | "I came because Corvane would like its records."
  shelter        | [:mortal]             | "I came because I did not want to stop out there."
  presence       | [:somebody]           | "I do not know why I came. But it was I who came."
  direction      | [:bearings]           | "I came because this is where the way goes."
  gravity        | []                    | "I came because the ground sloped."
}
