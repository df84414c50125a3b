"""Steps of play that the scripts share."""

# The playing page's heading, score and marks, its main button, and where the badge is.
GAME = """[...document.querySelectorAll(".marquee :is(p, h1), #bounces, .monitor > p, #go")]
  .map(it => it.textContent.trim())
  .concat(["x", "y", "width"].map(name => document.querySelector(".glass .logo").getAttribute(name)))"""


def pause_after(tab, bounces):
    """Sets the badge off, and gives the game once it's paused just after that bounce."""
    tab.read(f"""{{
      const score = document.getElementById("bounces"), go = document.getElementById("go")
      new MutationObserver((_, observer) => {{
        if (score.textContent == "{bounces}") {{ observer.disconnect(); setTimeout(() => go.click()) }}
      }}).observe(score, {{subtree: true, childList: true, characterData: true}})
      go.click()
    }}""")
    tab.wait_for("document.getElementById('go').textContent.trim() == 'Resume'")
    game = tab.read(GAME)
    assert game[2:5] == [str(bounces), "Paused", "Resume"], game
    return game


def keep_slope(tab, address):
    """Keeps the first draft with its badge near the bottom right, and stays at its trial's ending."""
    tab.visit(f"{address}/#make")
    tab.click("The badge")
    for key in ["ArrowRight"] * 32 + ["ArrowDown"] * 4:
        tab.press(key, key)
    for button in ["Solve it", "Start", "Keep course"]:
        tab.click(button)
