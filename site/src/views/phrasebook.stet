// Lines to borrow, which show the kinds of thing that the page understands.
import widgets/dialog

data Topic { key title: Text, lines: List<Text> }

const topics: List<Topic> = [
  Topic {
    title: "Days and weeks",
    lines: [
      "eye drops every morning for 2 weeks",
      "swimming on Mondays and Thursdays at 10 am",
      "haircut every 6 weeks starting Friday",
    ],
  },
  Topic {
    title: "Several times a day",
    lines: [
      "pills every day at 8am, 2pm and 8pm",
      "metformin every morning and evening",
      "inhaler twice a day",
      "eye drops 3 times daily for 10 days",
    ],
  },
  Topic {
    title: "A course of so many dates",
    lines: [
      "physio on Mondays for 6 sessions, except on holidays",
      "nurse on Mondays and Thursdays at 10 am for 5 visits",
      "art class for six Wednesdays",
    ],
  },
  Topic {
    title: "Months and years",
    lines: [
      "pay the rent on the 1st of every month",
      "book club on the first and third Wednesday",
      "Joan’s birthday every year on May 4",
    ],
  },
  Topic {
    title: "Just once",
    lines: ["dentist tomorrow at 2:30 pm", "Tom is staying from June 3 to June 7"],
  },
  Topic {
    title: "Exceptions",
    lines: [
      "lunch with my niece on the last Friday except in August",
      "choir on Thursdays, but not December 20 to January 3",
      "mow the lawn on Saturdays from May to September",
    ],
  },
  Topic {
    title: "Holidays",
    lines: [
      "bins every other Tuesday, a day later after a holiday",
      "library on Mondays except on holidays",
      "pension on the 25th of each month, or the day before if it’s a holiday",
    ],
  },
  Topic { title: "A name that sounds like a date", lines: ["“Sunday roast” on the first Sunday"] },
]

pub view Phrasebook(on.pick: Text, on.close) {
  <dialog.Dialog aria-label="What can I write?" on.close={on.close()}>
    <div class="stack">
      <div class="row">
        <h2>"What can I write?"</h2>
        <button class="primary end" on.click={on.close()}>"Close"</button>
      </div>
      <p>"Say what it is, and then when. Touch a line to start from it."</p>
      for topic in topics {
        <section>
          <h3>{topic.title}</h3>
          for line in topic.lines {
            <button class="phrase" on.click={on.pick(line)}>{line}</button>
          }
        </section>
      }
    </div>
  </dialog.Dialog>
}
