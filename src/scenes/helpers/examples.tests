// Sets of records that several scenes start from.
import ../../household { Percent }
import ./people { Person }
import ./replies { list_of, object }

// The terms of a record that has a priced replacement.
pub fn replaced_for(monthly_cents: Int) -> Text {
  "'replacement':{object("'monthly_cents':{monthly_cents}")}"
}

pub data Bundle { phone: Int, internet: Int, deal: Int, video: Int, delivery: Int }

// The phone plan discounts the internet, which includes video, which comes with free delivery.
pub fn add_bundle(parent: Person) -> Bundle {
  phone = parent.add_contract("Phone", 4000, "'exit_fee_cents':5000")
  internet = parent.add_contract("Internet", 6000)
  deal = parent.add_discount("Deal", internet, :cents(1000), [phone])
  video = parent.add_perk("Video", [internet], replaced_for(1500))
  Bundle { phone, internet, deal, video, delivery: parent.add_perk("Delivery", [video]) }
}

pub data Cloud { phone: Int, gym: Int, cloud: Int }

// The phone plan includes cloud storage, which is essential. The gym has nothing to do with either.
pub fn add_cloud(parent: Person, cloud_terms: Str, notice_months: Int = 0) -> Cloud {
  phone = parent.add_contract("Phone", 4000, "'notice_months':{notice_months}")
  gym = parent.add_contract("Gym", 5000)
  cloud = parent.add_perk("Cloud", [phone], cloud_terms)
  parent.mark(cloud, "essential")
  Cloud { phone, gym, cloud }
}

// What `running_out` has, if the cloud storage is missing from this month on.
pub fn Cloud.missing_from(self, month: Str) -> Text {
  list_of(["'id':{@cloud},'name':'Cloud','month':'{month}'"])
}

pub data Streaming { internet: Int, video: Int, delivery: Int }

// Video is a contract that's discounted with the internet or with delivery, which comes with video.
pub fn add_streaming(parent: Person, percent: Percent) -> Streaming {
  (internet, video) = (parent.add_contract("Internet", 6000), parent.add_contract("Video", 1500))
  delivery = parent.add_perk("Delivery", [video])
  _ = parent.add_discount("Free video", video, :percent(percent), [internet, delivery])
  Streaming { internet, video, delivery }
}

pub data Backup { internet: Int, phone: Int, backup: Int }

// Backup is essential. It comes with the phone, or with a trial that comes with the internet.
pub fn add_backup(parent: Person, trial_last_month: Str, backup_terms: Str = "") -> Backup {
  (internet, phone) = (parent.add_contract("Internet", 6000), parent.add_contract("Phone", 1000))
  trial = parent.add_perk("Trial", [internet], "'last_month':'{trial_last_month}'")
  backup = parent.add_perk("Backup", [trial, phone], backup_terms)
  parent.mark(internet, "used")
  parent.mark(backup, "essential")
  Backup { internet, phone, backup }
}

// It costs $20 a month.
pub fn add_tv(parent: Person, notice_months: Int, fee_cents: Int, fee_last_month: Str) -> Int {
  fee = "'exit_fee_cents':{fee_cents},'exit_fee_last_month':'{fee_last_month}'"
  parent.add_contract("TV", 2000, "'notice_months':{notice_months},{fee}")
}
