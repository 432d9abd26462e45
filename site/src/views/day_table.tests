import test_tabs { css }
import ../rules/helpers { uneven_office }
import ../steps { open_log }

with test_tabs

test "the table has the newest day first, and sets estimates apart" {
  tab = open_log(uneven_office())
  expect tab.texts(css("#days tbody :is(td, th)"))[..18].chunks(6).map(row => row.join("|")) == [
    "Wed, Jan 20|60|≈ 150|120–200|Probably delay|Jan 21",
    "Tue, Jan 19|40|≈ 50|50–50|Too early to call|Jan 21",
    "Mon, Jan 18|96|||Firm|Jan 21",
  ]
  expect tab.texts(css("#days .estimated")) == ["≈ 150", "120–200", "≈ 50", "50–50"]
}

test "the download is of the morning that's shown" {
  tab = open_log(uneven_office())
  tab.click("Download the table")
  tab.type("Morning", "0")
  tab.click("Download the table")
  [latest, earliest] = tab.downloads() else panic("there were two downloads")
  expect latest.text().lines().last() == "2027-01-20,60,150,120,200,Probably delay,2027-01-21"
  expect latest.text().lines()[1] == "2027-01-01,100,,,,Firm,2027-01-08"
  expect earliest.name == "Floods as of 2027-01-02.csv"
  expect earliest.text().lines() == [
    "date,reported,estimate,estimate_low,estimate_high,status,last_checked",
    "2027-01-01,30,,,,Not firm,2027-01-02",
  ]
}
