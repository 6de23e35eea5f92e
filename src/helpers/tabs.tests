// Steps in a browser's tab.
import test_tabs { BrowserTab, css }
import time
import server/scenarios { checkpoint, wait }
import ./people { mailed_code }

pub fn join_by_form(tab: BrowserTab, name: Str) {
  tab.click("Create an account")
  tab.type("Email", "{name}@example.com")
  tab.type("Name", name)
  tab.type("Password", "a-password")
  since = checkpoint()
  tab.click("Join")
  tab.type("Code", mailed_code(name, since))
  tab.click("Join")
}

pub fn sign_in_by_form(tab: BrowserTab, name: Str, password: Str) {
  tab.type("Email", "{name}@example.com")
  tab.type("Password", password)
  tab.click("Sign in")
}

pub fn open_night(tab: BrowserTab, date: time.Date) { tab.click(css("[data-date='{date}']")) }

// Presses a button once the person is back at the device, and before it's online again.
pub fn press_and_reconnect(tab: BrowserTab, label: Str) {
  wait(2s)
  tab.click(label)
  tab.set_network(:ok)
  wait(10s)
}
