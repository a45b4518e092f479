// A paper to try the app on. Two of its topics fall short, and one swap with a spare mends both.
import server/backend { Tx, User }
import server/private_rows { Private }
import ../share/plan { Heading, Marks, Plan, Rubric, Section, Target, Topic }
import ../share/question { Content, Share }
import ./edits
import ./papers
import ./state { SavedQuestion, State }

// Whoever loads it is its leader, and the author of all its questions. Returns its id.
export mutation load(user: User, edit db: State, edit tx: Tx) -> Text {
  claim if succeeds and (old db).is_sound() { db.is_sound() }

  paper_id = papers.create(edit db, edit tx, heading)
  var sample = Plan { heading }
  for target in targets { sample.topics.push(Topic { id: tx.new_id(), target }) }
  for rubric in rubrics {
    invariant every id: Text { sample.times_placed(id) == 0 }

    sample.sections.push(Section { id: tx.new_id(), rubric })
  }

  for entry in entries {
    invariant every key: (Text, Text) {
      db.questions.row(key) is not none or (old db).questions.row(key) is none
    }

    invariant if (old db).is_sound() {
      every key: (Text, Text) {
        if key.0 == paper_id {
          would_be_sound(db, sample, key)
        } else {
          identical(db.questions.row(key), (old db).questions.row(key))
        }
      }
    }

    id = tx.new_id()
    content = Private(paper_id, entry.content(sample.topics))
    db.questions.insert((paper_id, id), SavedQuestion {
      author_id: user.id,
      edited_at: tx.now,
      content,
    })

    if entry.section is some(index) { sample.place(id, copy sample.sections[index].id) }
  }

  edits.save_plan(edit db, edit tx, paper_id, sample, "loaded the sample")
  paper_id
}

// Whether the question agrees with a plan that isn't saved yet.
spec fn would_be_sound(db: State, sample: Plan, key: (Text, Text)) -> Bool {
  saved = db.questions.row(key) else return sample.times_placed(key.1) == 0
  sample.times_placed(key.1) <= 1
    and saved.content.read(private_rows.read_as(key.0)) is some(content)
    and content.fits(sample.topics)
}

// `marks` has a number for each of `targets`, and `section` is a position in `rubrics`.
data Entry { title: Text, section: Int?, marks: List<Marks>, wording: List<Text> }

fn Entry.content(self, topics: [Topic]) -> Content {
  claim result.fits(topics)

  var shares = List<Share>()
  for index, marks in @marks {
    if marks > 0 { shares.push(Share { topic_id: topics[index].id, marks }) }
  }

  Content { title: @title, wording: @wording.join("\n"), shares }
}

const heading = Heading {
  course: "Introduction to Statistics",
  sitting: "Sample paper",
  instructions: "Time allowed: two hours. You may use a calculator and statistical tables.",
}

const targets: List<Target> = [
  Target { name: "Describing data", minimum: 10 },
  Target { name: "Probability", minimum: 12 },
  Target { name: "Distributions", minimum: 8 },
  Target { name: "Sampling", minimum: 5 },
  Target { name: "Hypothesis tests", minimum: 12 },
  Target { name: "Regression", minimum: 6 },
  Target { name: "Time series", minimum: 0 },
]

const rubrics: List<Rubric> = [
  Rubric { title: "Short questions", required: 2 },
  Rubric { title: "Problems", required: 2 },
  Rubric { title: "Case study", required: 1 },
]

const entries: List<Entry> = [
  Entry {
    title: "Reading a box plot",
    section: 0,
    marks: [8, 0, 0, 2, 0, 0, 0],
    wording: [
      "Forty commutes have the five-number summary 8, 17, 24, 35 and 71 minutes.",
      "(a) Draw a box plot, and describe its shape.",
      "(b) All forty were timed at one railway station. Why does that matter?",
    ],
  },
  Entry {
    title: "Two dice",
    section: 0,
    marks: [0, 6, 4, 0, 0, 0, 0],
    wording: [
      "Two fair dice are thrown, and X is the larger score.",
      "(a) Find the probability that X is 6, given that the scores differ.",
      "(b) Tabulate the distribution of X.",
    ],
  },
  Entry {
    title: "Screening for a disease",
    section: 1,
    marks: [0, 16, 0, 0, 4, 0, 0],
    wording: [
      "One person in 200 has a disease. A test finds 95% of cases, and clears 98% of the rest.",
      "(a) How likely is it that someone who tests positive has the disease?",
      "(b) Relate the test's two mistakes to errors of type I and type II.",
    ],
  },
  Entry {
    title: "Light bulbs",
    section: 1,
    marks: [0, 4, 12, 0, 4, 0, 0],
    wording: [
      "Bulbs' lives are normal, with a mean of 1,200 hours and a standard deviation of 90.",
      "(a) What share fail by 1,050 hours, and how likely is it that none of four does?",
      "(b) Nine new bulbs average 1,265 hours. Is that evidence of a longer life?",
    ],
  },
  Entry {
    title: "An opinion poll",
    section: 1,
    marks: [0, 2, 4, 10, 4, 0, 0],
    wording: [
      "Of 900 voters who were chosen at random, 486 support a proposal.",
      "(a) Give a 95% confidence interval for the support, and justify your method.",
      "(b) Test whether a majority supports it.",
    ],
  },
  Entry {
    title: "A fertilizer trial",
    section: 1,
    marks: [2, 0, 2, 2, 14, 0, 0],
    wording: [
      "On ten pairs of plots, a fertilizer adds a mean of 1.8 kg, with a standard deviation of 2.1.",
      "(a) Why were the plots paired?",
      "(b) Carry out a suitable test, stating what you assume.",
    ],
  },
  Entry {
    title: "House prices",
    section: 1,
    marks: [6, 0, 0, 0, 0, 14, 0],
    wording: [
      "For 30 houses, price in thousands is fitted as 42 + 2.1 × area, with r = 0.83.",
      "(a) Interpret the slope and r², and sketch what the data might look like.",
      "(b) What would you look for in the residuals?",
    ],
  },
  Entry {
    title: "Sleep and memory",
    section: 2,
    marks: [4, 4, 4, 6, 14, 8, 0],
    wording: [
      "A psychologist believes that students who sleep longer remember more.",
      "Design a study of this, and explain how you would analyze its results.",
    ],
  },
  Entry {
    title: "Bicycle hire",
    section: 2,
    marks: [6, 4, 6, 6, 4, 8, 6],
    wording: [
      "A city has three years of daily counts of bicycle hires, with each day's weather.",
      "Explain how you would forecast next June's demand, and judge your forecast.",
    ],
  },
  Entry {
    title: "Rainfall and yield",
    section: none,
    marks: [0, 4, 0, 0, 6, 10, 0],
    wording: [
      "Over 18 years, the slope of yield on rainfall is 0.042, with a standard error of 0.015.",
      "(a) Interpret the slope, and test whether it's zero.",
      "(b) One year in five is dry. How likely are two dry years in the next three?",
    ],
  },
  Entry {
    title: "The help desk",
    section: none,
    marks: [0, 8, 8, 0, 4, 0, 0],
    wording: [
      "Calls reach a help desk at random, at three an hour.",
      "(a) Find the probability of more than two calls in half an hour.",
      "(b) One hour brings eight calls. Has the rate gone up?",
    ],
  },
]
