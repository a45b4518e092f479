import test_tabs { css }
import server/scenarios
import ./account { joined }
import ./main { play }
import ./statistics { dodge }

test "a newcomer can try the sample, on which two topics fall short" with scenarios, test_tabs {
  play(() => {
    tab = joined("ann").open_tab("/")
    tab.click("Try a sample")
    expect tab.texts(css(".fewest")) == ["12", "10", "8", "8", "8", "8", "0"]
    expect tab.texts(css(".most")) == ["22", "30", "26", "20", "32", "22", "6"]
    expect tab.texts(css(".verdict"))
      == ["Covered", "2 short", "Covered", "Covered", "4 short", "Covered", "Skippable"]
  })
}

// This is the example in README.md.
test "a suggested swap makes the sample fit to approve" with scenarios, test_tabs {
  play(() => {
    tab = joined("ann").open_tab("/")
    tab.click("Try a sample")
    expect tab.is_visible("Probability is 2 marks short. Hypothesis tests is 4 marks short.")
    expect tab.is_visible("Dodging Hypothesis tests")
    expect dodge(tab) == ["3. Screening for a disease", "7. House prices", "9. Bicycle hire"]
    expect tab.texts(css(".remedies small"))[0]
      == "Its fewest marks become 12, and every minimum is met."
    tab.click("Apply: Swap “House prices” for “Rainfall and yield”")
    expect tab.texts(css(".fewest")) == ["12", "12", "8", "8", "12", "8", "0"]
    expect tab.is_visible("Ready for approval")
    tab.click("Approve the paper")
    expect tab.is_visible("Approved by ann")
  })
}
