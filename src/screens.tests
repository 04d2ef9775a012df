// What scenes often open, press and read on the page. crew.tests has the people and their calls.
import test_tabs { BrowserTab }
import ./crew { address_of }

pub fn sign_in_by_form(tab: BrowserTab, name: Str, password: Str) {
  tab.type("Email", address_of(name))
  tab.type("Password", password)
  tab.click("Sign in")
}
