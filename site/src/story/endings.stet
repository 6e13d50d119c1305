// What the robot can do once it has explained itself, and what comes of it.
import ./beliefs { Belief }
import ./script { Line, given, line }

pub table Ending | gate: Belief? | deed: Str                | title: Str {
  warmth         | :helpful      | "Fit the spare cell"     | "Warmth"
  gift           | :spendable    | "Open my chest"          | "Everything I Had"
  company        | :alive        | "Knock three times"      | "Company"
  answer         | :friend       | "Call out"               | "An Answer"
  home           | :home         | "Wipe my treads"         | "My Corner"
  view           | :beauty       | "Turn round and look up" | "The View"
  records        | :sent         | "Recover the records"    | "Order Closed"
  stillness      | none          | "Wait by the door"       | "A Good Place to Stop"
}

pub fn epilogue(ending: Ending, is_cold: Bool) -> List<Line> {
  match ending {
    :warmth => [
      line("The cell goes in with a click. Forty windows come on, one after another."),
      line("A woman in three coats opens the door."),
      given(
        :holding(:voice),
        "“Mind the step,” she says, and it is the voice.",
        otherwise: "She speaks. It is a good voice. I would like to keep it.",
      ),
      given(
        :knowing(:friend),
        "“Ilse,” I say, and she sits down in the snow and laughs.",
        otherwise: "I ask what she is called. Her face does something. Then she tells me.",
      ),
      given(:holding(:promise), "I apologize about the tea."),
    ]
    :gift => [
      line("It comes out easily. I have about a minute, and the socket is close."),
      line("Forty windows come on. The door opens, and a woman runs out with one bare hand."),
      given(
        :believing(:friend),
        "I know her. That is the last thing I use the power for.",
        otherwise: "She seems to know me. That is nice.",
      ),
      given(
        :holding(:song),
        "She is humming five notes. I think I know the sixth.",
        otherwise: "She is dragging me inside, and saying something about sunlight.",
      ),
    ]
    :company => [
      line("Three knocks come back. The door opens by the width of a face."),
      given(
        :holding(:letter),
        "“I told you to stay up there,” she says.",
        otherwise: "“You took your time,” she says.",
      ),
      given(
        :holding(:cell),
        "Then she sees what is on my back, and makes a noise that I have no slot for.",
        otherwise: "I have brought nothing useful. But my casing runs warm, and she leans on it.",
      ),
      given(
        :knowing(:friend),
        retelling(is_cold),
        otherwise: "She tells me everything I have lost, starting with her name.",
      ),
    ]
    :answer => [
      given(
        :knowing(:friend),
        "“Ilse,” I say, as loudly as I can. This is what I kept it for.",
        otherwise: "I open my speaker, and find that I have no name to call. So I call, “It is me.”",
      ),
      line("For a long time there is only the snow. Then a bolt slides back."),
      given(
        :knowing(:robot),
        "“Tuppence?” she says, and it matches.",
        otherwise: "She says a short, silly word, twice. I think that it is mine.",
      ),
    ]
    :home => [
      line("Left tread, right tread. The door knows me, and opens."),
      line("There is a corner with a worn floor. I back into it, and I fit."),
      given(:holding(:seedling), "Tomorrow I will bring the bean plant in."),
      given(
        :believing(:friend),
        "Down the corridor, Ilse coughs, and asks if that is me. It is.",
        otherwise: "Down the corridor, a cough. I had not thought that I might live with anyone.",
      ),
    ]
    :view => [
      line("I turn my back on the door. The whole crater stands over me, full of stars."),
      given(:holding(:snow), "The snow that went up is coming down at last."),
      given(:holding(:song), "I play five notes at it, and make up a sixth."),
      given(
        :believing(:friend),
        "Behind me a hinge creaks. “Oh,” says Ilse. “Look at that.”",
        otherwise: "Behind me, something taps. It goes well with the view.",
      ),
    ]
    :records => [
      line("There is a port beside the door. The records take four seconds."),
      given(
        :knowing(:robot),
        "The last entry says, “Hope Tuppence made it.” I add that I did.",
        otherwise: "The last entry hopes that a certain robot made it. I do not know that robot.",
      ),
      given(
        :believing(:friend),
        "The order says nothing about afterward. So I knock.",
        otherwise: "There is a tapping from inside. The order does not mention tapping.",
      ),
      line("Corvane thanks me for my service."),
    ]
    :stillness => [
      line("I fold my arms away, and turn my lamp down. The frost is quite gentle."),
      given(
        :believing(:somebody),
        "It is a good place for somebody to stop.",
        otherwise: "It is a good place for a thing to be.",
      ),
      line("Much later, a hand wipes my eye clean."),
      given(
        :believing(:friend),
        "“There you are,” says Ilse. Here I am.",
        otherwise: "I do not know her. She starts from the beginning.",
      ),
    ]
  }
}

// This counts the slots that still work, so it's the one line of an epilogue that the cold changes.
table retelling(is_cold: Bool) -> Literal {
  true  => "Ilse tells me everything I have lost, five things at a time."
  false => "Ilse tells me everything I have lost, eight things at a time."
}
